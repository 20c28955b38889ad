// The start of a paragraph, where a word has no space before it.

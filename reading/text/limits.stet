// The limits on a search that several readers share, in tokens. Each keeps a long run of capitals
// from being searched over and over.

// For the name of a code.
pub const longest_code = 20

// For the title of a book or an article.
pub const longest_title = 60

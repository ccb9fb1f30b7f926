// What counts as text in one of the app's files.

// All of a plain file, or a string file's strings. The byte-order mark that may open the file is no
// part of either.
pub type AppText = plain(Text) | strings(List<AppString>)

// The text has been decoded. The line is the file's, where the string starts.
pub data AppString { line_number: Int, text: Text }

// Makes a line safe to show, when it may have a file's name or a routine's words in it.
import system

// Escapes control characters, direction marks and bytes that aren't UTF-8, and adds no quotes.
// `unquoted_line` would keep tabs.
pub fn escaped_message(line: Str) -> LogLine { system.unquoted_line(line.replace("\t", `\x09`)) }

// The same for standard output or a sheet's title, which take text.
pub fn escaped(line: Str) -> Text { escaped_message(line).unquoted() }

expect escaped("a\tb\n\u{1b} \"c\" \\") == `a\x09b\x0a\x1b "c" \`

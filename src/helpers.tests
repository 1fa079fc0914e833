// Builds one side of a session from lines that are separated by "|".
pub fn wire(lines: Str) -> Text { lines.replace("|", "\r\n") + "\r\n" }

// The same with LF alone, as most logs have it.
pub fn with_lf(lines: Str) -> Text { lines.replace("|", "\n") + "\n" }

pub fn unwire(bytes: [u8]) -> Text { bytes.utf8_lossy().replace("\r\n", "|") }

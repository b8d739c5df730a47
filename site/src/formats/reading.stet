import ../rules/notices { Entry }
import ../rules/series { Series }

// Lines are numbered from 1.
pub data Problem { line: Size, message: Text }

// An event that can't be read in full is left out and reported, since a part of it, such as its
// repeat without its skips, would produce the wrong meetings.
pub data Reading { entries: List<Entry> = [], problems: List<Problem> = [] }

pub fn Reading.calendar(self) -> List<Series> { notices.listed(@entries) }

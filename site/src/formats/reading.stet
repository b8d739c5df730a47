import ../rules/notices { Entry }
import ../rules/series { Series }

// Lines are numbered from 1.
pub data Problem { line: Size, message: Text }

// A changed date's own title, and its series', which takes its place.
pub data Retitling { from: Text, to: Text }

// An event that can't be read in full is left out and reported, since a part of it, such as its
// repeat without its skips, would produce the wrong meetings.
pub data Reading {
  entries: List<Entry> = [],
  problems: List<Problem> = [],
  retitled: Set<Retitling> = Set(),
}

pub fn Reading.calendar(self) -> List<Series> { notices.listed(@entries) }

// A day is one line's work on one date.
import time
import ./names { LineName, Message }

pub data Heading { date: time.Date, line: LineName }

// An amendment puts a closed day right. A day's amendments are numbered from 1.
pub data Amendment { day_id: Text, number: Int, reason: Message? = none }

// Buyers see nothing of a draft. Sending their statements puts the day in review.
pub table Stage | label: Str {
  draft         | "Draft"
  in_review     | "With buyers"
  closed        | "Closed"
}

// How long a brand has to question a statement before its day can be closed without it.
pub const review_hours = 72

// A bill's first answer leaves its brand at least this long to reply.
pub const reply_hours = 24

// Where one brand's statement has got to.
pub table Status | label: Str {
  waiting        | "To review"
  questioned     | "Questioned"
  answered       | "Answered"
  accepted       | "Accepted"
  lapsed         | "Closing soon"
  closed         | "Closed"
}

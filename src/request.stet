// A request for records, and the steps that it goes through.

// A form shows the message that follows each `where`.
pub type Subject = Text
  where not it.is_blank() and it.char_count() <= 200, "Say what you need, in up to 200 characters."

pub type Description = Text where it.char_count() <= 4_000, "Keep this to 4,000 characters."

pub data Request { subject: Subject, description: Description, asked_at: Moment }

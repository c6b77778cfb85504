// A document in the clerk's catalog, which any number of requests may list.
import ./estimate { Line }
import ./pricing { Minutes, Pages }

pub type Title = Text
  where not it.is_blank() and it.char_count() <= 200, "Enter a title of up to 200 characters."

pub table Department  | label: Str {
  town_council        | "Town Council"
  clerk_and_elections | "Clerk and Elections"
  finance             | "Finance"
  health              | "Health"
  parks               | "Parks"
  planning_and_zoning | "Planning and Zoning"
  police_and_fire     | "Police and Fire"
  public_works        | "Public Works"
  schools             | "Schools"
  other               | "Other"
}

pub data Document { title: Title, department: Department, pages: Pages, review_minutes: Minutes }

// The part of a document that an estimate shows.
pub fn Document.line(self, id: Str) -> Line {
  Line { document_id: id, title: @title, pages: @pages, review_minutes: @review_minutes }
}

// The parts that the tables of documents share.
import icons { Icon }
import extra/data_table { Column, FilterOption }
import ../../share/document { Department }
import ../../src/catalog { Cataloged }

pub fn department_column(field: Str) -> Column {
  options = Department.all.map(it => FilterOption { value: it.name, label: it.label })
  data_table.column(field, "Department", options: options)
}

pub view CatalogTitle(document: Cataloged) {
  <span>
    <span class="title">{document.particulars.title}</span>
    if document.is_released { " " <span class="badge success">"Released"</span> }
  </span>
  for title in document.former_titles {
    <small class="former-title muted">"Formerly “{title}”"</small>
  }
}

pub view TitleWithNote(document: Cataloged) {
  <div class="document">
    <CatalogTitle document={document}/>
    <PrivateNote note={document.particulars.note}/>
  </div>
}

pub view PrivateNote(note: Str) {
  if not note.is_blank() {
    <small class="private-note" title="Only clerks see this note">
      <Icon name={icons.lock}/>{note}
    </small>
  }
}

pub view EditButton(document: Cataloged, ...button) {
  <button class="ghost icon small" aria-label="Edit {document.particulars.title}" ...>
    <Icon name={icons.pencil}/>
  </button>
}

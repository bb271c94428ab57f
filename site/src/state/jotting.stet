// The note that has been typed but not yet added. Every tab shares it.
import storage

live saved = storage.slot("jotting", "", shows_notice: false)

pub live text = @saved.value

pub fn set(text: Str) { @saved.set(text) }

// Puts a note back in the field, ahead of whatever has been typed since.
pub fn put_back(note: Str) { set("{note.trim()} {@text}".trim()) }

// Carries a brief to a mentor and back as a file, since the page has no server.
import json
import /site/src/rules/brief { Brief }
import /site/src/rules/names
import ./work

pub fn download(text: Str, extension: Str) {
  name = "{names.identifier(work.brief.title).lower_ascii()}.{extension}"
  Files.download(Files.from_bytes(name, "text/plain", text.bytes))
}

pub fn download_brief() { download(json.encode(work.brief), "brief.json") }

// Returns false if the file isn't a brief. It's added beside the others, and replaces none.
pub fn open_brief(file: File) -> Bool {
  text = await Files.read_text(file) else return false
  work.add_brief(json.try_decode<Brief>(text) else return false)
  true
}

// The sample site, for tests. README.md has a drawing of it.
import ./sites { Name, Site }

pub const site_file: Str = embed "../sample/site.json"

pub fn site_file_without_photos() -> Text {
  (photos, chat) = (`{"name": "PHOTOS"`, `{"name": "CHAT"`)
  site_file.cut_text(photos).0 + chat + (site_file.cut_text(chat).1 else panic("CHAT comes next"))
}

pub fn site_file_with_transfers(transfers: Str) -> Text {
  site_file.replace(`[["BYPASS-A", "UPS-A-OUT"], ["TIE", "MAIN-A", "MAIN-B"]]`, transfers)
}

// The extra racks come first, as R0, R1 and so on. Each draws a watt, through one feed.
pub fn site_file_with_racks(count: Size, is_protected: Bool, feed_fields: Str) -> Text {
  racks = List.filled_by(count, i => {
    feed = "\{\"breaker\": \"R{i}-B\", \"rating\": 1, {feed_fields}}"
    "\{\"name\": \"R{i}\", \"draw\": 1, \"protected\": {is_protected}, \"feeds\": [{feed}]},"
  })

  site_file.replace(`"racks": [`, `"racks": [` + racks.join(""))
}

pub fn site() -> Site {
  sites.parse(site_file) catch e { panic("the sample is valid: {e}") }
}

// Returns the breakers that are closed once these have been moved from where they start out.
pub fn closed_after(moved: [Str]) -> Set<Name> {
  var closed = Set<Name>()
  for name, position in site().breakers {
    if (position is :closed) != moved.has(name) { closed.add(name) }
  }

  closed
}

// The sample site, for tests. README.md has a drawing of it.
import ./sites { Site }

pub const site_file: Str = embed "../sample/site.json"

pub fn site() -> Site {
  sites.parse(site_file) catch e { panic("the sample is valid: {e}") }
}

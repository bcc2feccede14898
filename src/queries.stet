// The commands that only read.
import ./protocol { Query, Verb }
import ./reports { reply }
import ./sites { Site }
import ./state { State }

// Returns the reply.
pub fn run(state: State, site: Site, query: Query) -> Text {
  match query {
    :help => reply(Verb.all.map(verb => "{verb.usage().pad_end(38)} {verb.purpose}"), "OK")
    :status => reply(reports.summary(site, state.closed_breakers()), "OK")
    :trace => reply(reports.full_trace(site, state.closed_breakers()), "OK")
  }
}

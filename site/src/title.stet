// The tab's title. Use `Title` in place of <title>, so that a host hears of a request to host while
// they're in another tab.
import ../../src/workshops { Details }

pub view Title(text: Str) {
  live asked = Server.workshops.with_host_requests()
  live warnings = (@asked?.workshops else []).filter(it => it.you_are_host).flat_map(warnings_of)

  <title>{(@warnings + [Text(text)]).join(" · ")}</title>
}

fn warnings_of(workshop: Details) -> List<Text> {
  workshop.host_requests.map(request => "{request.asker.name} is asking to host {workshop.name}")
}

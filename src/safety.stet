// The rule that every change has to pass before it starts.
import json { Json }
import ./network { Network, Outage }

// An approval for a critical area to be without a path for a time.
pub data Window { area: Text, from: Moment, until: Moment }
  where from < until, "a window has to end after it begins"

pub Window is Json

// What is known when a change is about to start. `ends_by` is the latest that it could end, even if
// it had to be undone.
pub data Outlook {
  network: read Network,
  failed_links: read Set<Text>,
  windows: [Window],
  now: Moment,
  ends_by: Moment,
}

// With these switches dead, every critical area has a working path, or else a window that's open
// now and stays open until the change has ended.
pub spec fn Outlook.is_safe(self, dead: Set<Text>) -> Bool {
  every area: Text {
    if @network.is_cut_off(Outage { switches: dead, links: @failed_links }, area) {
      any window in @windows {
        window.area == area and window.from <= @now and @ends_by <= window.until
      }
    }
  }
}

// Returns the critical areas that would be cut off without approval if these switches were dead.
pub fn Outlook.endangered(self, dead: Set<Text>) -> List<Text> {
  claim result.is_empty() == @is_safe(dead)

  lost = @network.cut_off(Outage { switches: dead, links: @failed_links })
  if lost.is_empty() { return lost }
  excused = @areas_with_window()
  lost.filter(area => not excused.has(area))
}

// The first of these switches that would leave an area endangered if it alone joined the dead.
pub fn Outlook.first_unsafe(self, dead: Set<Text>, switches: [Text]) -> Text? {
  first = try switches.first()
  if not @endangered(including(dead, first)).is_empty() { return first }
  if switches.size == 1 { return none }

  // No area is endangered yet, so a switch is unsafe just if it's a bottleneck.
  outage = Outage { switches: dead, links: @failed_links }
  excused = @areas_with_window()
  bottlenecks = @network.bottlenecks(outage, area => not excused.has(area))
  switches.first_where(switch => bottlenecks.has(switch))
}

pub fn including(take switches: Set<Text>, switch: Str) -> Set<Text> {
  switches.add(switch)
  switches
}

pub spec fn Outlook.has_all_failed_links(self) -> Bool {
  every link in @failed_links { @network.has_link(link) }
}

// A link that failed in an earlier run, and isn't in the network file now. If it was renamed, any
// path might use it.
pub fn Outlook.unlisted_link(self) -> Text? {
  claim (result is none) == @has_all_failed_links()

  for link in @failed_links {
    if not @network.has_link(link) { return link }
  }

  none
}

fn Outlook.areas_with_window(self) -> Set<Text> {
  open = @windows.filter(window => window.from <= @now and @ends_by <= window.until)
  Set.of(open.map(window => copy window.area))
}

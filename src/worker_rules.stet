// The terms that the worker's claims use.
part of worker

// The switch has a job, and so is assumed dead, and has these settings to go back to.
spec fn State.is_recovering(self, switch: Text, previous: Settings?) -> Bool {
  @jobs.get(switch) is some(job)
    and job.change.is_recovering()
    and identical(job.change.previous(), previous)
}

spec fn keeps_down(before: State, after: State, switch: Text) -> Bool {
  if before.jobs.get(switch) is some(was) and was.change.is_recovering() {
    after.is_recovering(switch, was.change.previous())
  }
}

spec fn keeps_links_and_windows(before: State, after: State) -> Bool {
  identical(after.failed_links, before.failed_links) and after.windows == before.windows
}

// The failed links and the windows have changed as the message says, and in no other way.
spec fn follows_news(before: State, after: State, message: Message) -> Bool {
  (every link: Text {
    after.failed_links.has(link) == match message {
      :link_down(news) if news.link == link => true
      :link_up(news) if news.link == link => false
      else => before.failed_links.has(link)
    }
  })
    and match message {
      :window(window) => after.windows == before.windows + [window]
      :revoke_windows(revoked) =>
        after.windows == before.windows.filter(window => window.area != revoked.area)
      else => after.windows == before.windows
    }
}

// The saves that couldn't be read, which she can still download.
import ../rules/plans { Plan }

// Their texts, the latest first. The slot in current.stet numbers its copies, as "plan.unread",
// "plan.unread.2" and so on.
pub fn saves() -> List<Text> {
  keys = Storage.keys(:local).filter(key => key.starts_with("plan.unread"))
  copies = keys
    .sorted_by(key => (key.size, key[..]))
    .filter_map(key => Storage.get(:local, key))
    .reversed()
  latest = Storage.get(:local, "plan") else return copies
  if Plan.from_text(latest) is not none { return copies }
  [latest].list() + copies.filter(text => text != latest)
}

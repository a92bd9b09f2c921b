// What the page has to own up to. Each line stays until a person moves on.

pub table Notice  | text: Str {
  unreadable_save | "The saved match couldn't be read."
  refused_moves   | "Part of the saved match was left out."
  lost_toss       | "Your toss didn't count, because the match had changed in another tab."
}

var shown: List<Notice> = []

pub fn show(notice: Notice) {
  if not @shown.has(notice) { @shown.push(notice) }
}

pub fn clear() { @shown = [] }

// The region is there even when it's empty, so that a screen reader hears what's put in it.
pub view Notices() {
  <div class="notices" role="alert">
    for notice in @shown { <p class="alert warning">{notice.text}</p> }
  </div>
}

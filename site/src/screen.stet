// A phone gets drawings with less in them, since shrinking the full ones would blur their labels.

const phone_query = "(max-width: 600px)"

pub var is_narrow = Window.matches_media(phone_query)

task follow_width {
  loop {
    await Window.wait_for(["resize"])
    @is_narrow = Window.matches_media(phone_query)
  }
}

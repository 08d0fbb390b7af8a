// Keeps the swimmers in the judge's sight. It draws nothing, and goes with the course.
import browser
import ../game

pub view KeepInView() {
  // The judge may have scrolled away before the pack set off. After that they can't, but a new
  // window size or the browser itself can still move the river, so it's put back on every frame.
  task lock_scrolling {
    run while game.is_swimming

    root = document.document_element
    _ = root.class_list.toggle("has-scroll-bar", window.inner_width > F64(root.client_width))
    root.class_list.add("held-still")
    on_exit(() => root.class_list.remove("held-still"))

    loop {
      // If there isn't room for the prompt too, the river comes first.
      Window.scroll_into_view("course")
      Window.scroll_into_view("river")
      _ = await Window.next_frame()
    }
  }

  // A phone pans to the finish as a race starts, which would leave paused swimmers behind.
  task hold_pan {
    restart on game.is_paused

    canvas = document.query_selector("#river canvas") else return
    for pan in canvas.get_animations() {
      if game.is_paused { pan.pause() } else { pan.play() }
    }
  }
}

import browser

// A box that keeps `width` at its own width in pixels, so that a drawing in it needs no scaling.
pub view Measured(edit width: F64, children: view()) {
  fn follow(element: HTMLElement) {
    ResizeObserver(_ => @width = max(element.get_bounding_client_rect().width, 200.0))
      .observe(element)
  }

  <div on.mount={follow(element)}>children()</div>
}

import ../rules/span { Span }

// A panel about the selected lines, which is kept in view along with them. On a narrow window it's
// a sheet along the bottom. It isn't a dialog, since the lines behind it can still be selected.
pub view LinePanel(span: Span?, children: view()) {
  task stay_in_view {
    restart on span

    if Window.matches_media("(min-width: 861px)") {
      Window.scroll_into_view("line-panel")
    } else if span is some(selected) and Window.matches_media("(pointer: coarse)") {
      // The sheet may have opened over the lines. Scrolling under a mouse would upset its drag.
      Window.scroll_into_view("line-{selected.last}")
    }
  }

  <section class="sheet line-panel" id="line-panel">children()</section>
}

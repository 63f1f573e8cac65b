import ../rules/span { Span }

// A panel about the selected lines, which is kept in view along with them. On a narrow window it's
// a sheet along the bottom. It isn't a dialog, since the lines behind it can still be selected.
pub view LinePanel(span: Span?, children: view()) {
  task stay_in_view {
    restart on span

    Window.scroll_into_view("line-panel")
  }

  <section class="sheet line-panel" id="line-panel">children()</section>
}

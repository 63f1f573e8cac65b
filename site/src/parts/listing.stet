// A program with its margins. extra/code_view colors the code, and rows of the same height lie over
// it to tint the lines.
import extra/code_view
import ../rules/program { Program }

pub view Listing(program: Program) {
  <section class="listing" aria-label="The program" style.--lines={program.line_count()}>
    <header>
      <strong>{program.file_name}</strong>
      <span>{program.line_count().with_noun("line", "lines")}</span>
    </header>
    <div class="scroller">
      <div class="code">
        <code_view.Lines text={program.source} title={program.file_name}/>
      </div>
    </div>
  </section>
}

import extra/code_view
import widgets/dialog

const typed_log = """
  0.0   ST
  8.0   CL  2     S1  hairline
  19.0  CL  3     F1
  24.0  RF  11-1      at joint
  70.0  SA
  """

pub view Help(on.close) {
  <dialog.Sheet side={:right} class="help" aria-label="How it works" on.close={on.close()}>
    <div class="stack">
      <div class="toolbar">
        <h2>"How it works"</h2>
        <button on.click={on.close()}>"Close"</button>
      </div>
      <h3>"1. Paste each crew's log"</h3>
      <code_view.Code text={typed_log} line_numbers={false}/>
      <p>
        "S1 and F1 are the start and finish of one long defect. A spreadsheet's rows work too, with "
        "or without a header such as Distance, Code, Clock, CD, Remarks. A run from the last shaft "
        "is reversed, so its three o'clock becomes nine."
      </p>
      <p>
        "A number with a unit after it is a size and not a clock position, even if punctuation follows "
        "the unit. In a row with no header, so is a number whose next cell is just a unit, such as mm."
      </p>
      <p>
        "Cells in an unknown column are remarks, and a column's title is never a start or a finish. So "
        "End (m) doesn't make a defect long. A title with the word start, finish or end gets a query "
        "if a defect or a lost view has a cell under it."
      </p>
      <p>
        "Begin a comment with # and a space. A row of the sheet is never a comment, even if it begins "
        "with #. That's a header whose first cell is just #, or a line under a header that has a "
        "number of metres in the reading's column."
      </p>
      <h3>"2. Map the codes"</h3>
      <p>
        "Common codes are filled in, so check those too. The pipe on each side of an unmapped one is unconfirmed."
      </p>
      <h3>"3. Pin landmarks"</h3>
      <p>
        "Pin a line of the log to a shaft, or to anything whose distance you know. The readings between pins are stretched to fit, and never change order. "
        "Reverse changes only the shaft that a run went in by, and keeps every pin and tie."
      </p>
      <h3>"4. Tie runs together"</h3>
      <p>
        "If two runs saw one spot whose distance you don't know, tie their lines. Both move to meet, "
        "and the one that's nearer a pin or its counter's zero moves less. The tie then acts as a pin "
        "on both runs, so their gaps move too. A reading has one tie at most."
      </p>
      <p>
        "A tie's distance is worked out and not measured. The page can't tell whether two lines are "
        "really one spot, and a wrong tie can close a gap that nobody saw."
      </p>
      <p>
        "A tie is refused if it would put a run out of order or past its slip limit, join fixed points "
        "that disagree, or land at or beyond a shaft. Runs from opposite shafts can't be tied unless "
        "one goes on a metre past the spot, since they may have met the two faces of a blockage. Lines "
        "after a survey ends or is abandoned don't count for that, until it starts again. If a later "
        "change causes any of these, all the tunnel's ties are set aside until that's settled."
      </p>
      <h3>"5. Export"</h3>
      <p>
        "A length is sound only if a camera saw it and no crew logged a defect there. What no camera reached, or passed with its view lost, is hatched as not surveyed."
      </p>
      <p>
        "The HTML report gives its distances to a tenth of a metre, and works out its lengths and "
        "totals from those. They go to the nearest tenth, except that pipe that's not surveyed is "
        "rounded outward, so that it's never printed as sound. The report's drawing, its queries and "
        "readings of cable keep their centimetres, as do this page and the other exports."
      </p>
    </div>
  </dialog.Sheet>
}

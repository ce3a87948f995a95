import extra/code_view
import widgets/dialog

const typed_log = """
  0.0   ST
  8.0   CL  2     S1  hairline
  19.0  CL  3     F1
  24.0  RF  11-1      at joint
  70.0  SA
  """

pub view Help(on.close) {
  <dialog.Sheet side={:right} class="help" aria-label="How it works" on.close={on.close()}>
    <div class="stack">
      <div class="toolbar">
        <h2>"How it works"</h2>
        <button on.click={on.close()}>"Close"</button>
      </div>
      <h3>"1. Paste each crew's log"</h3>
      <code_view.Code text={typed_log} line_numbers={false}/>
      <p>
        "S1 and F1 are the start and finish of one long defect. A spreadsheet's rows work too, with "
        "or without a header such as Distance, Code, Clock, CD, Remarks. A run from the last shaft "
        "is reversed, so its three o'clock becomes nine."
      </p>
      <h3>"2. Map the codes"</h3>
      <p>
        "Common codes are filled in, so check those too. The pipe on each side of an unmapped one is unconfirmed."
      </p>
      <h3>"3. Pin landmarks"</h3>
      <p>
        "Pin a line of the log to a shaft, or to anything whose distance you know. The readings between pins are stretched to fit, and never change order."
      </p>
      <h3>"4. Export"</h3>
      <p>
        "A length is sound only if a camera saw it and no crew logged a defect there. What no camera reached, or passed with its view lost, is hatched as not surveyed."
      </p>
    </div>
  </dialog.Sheet>
}

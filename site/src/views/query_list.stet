import icons { Icon }
import ../rules/queries/queries { Query, Remedy }

pub view QueryList(open: List<Query>, on.settle: Remedy) {
  if not open.is_empty() {
    <ul class="queries" aria-label="Queries">
      for i, query in open key i {
        <li>
          <Icon name={icons.triangle_alert}/>
          <span>{query.text}</span>
          <button class="small" on.click={on.settle(query.remedy)}>
            if query.remedy == :codes { "Map codes" } else { "Open run" }
          </button>
        </li>
      }
    </ul>
  }
}

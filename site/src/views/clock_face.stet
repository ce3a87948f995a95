// A small cross-section of the tunnel, with the part of the wall that's meant picked out.
import ../rules/clock { ClockPosition }
import ../rules/schedule { category_of, clocks_text }
import ./entry_rows { EntryRow }

pub view ClockFace(clocks: [ClockPosition], color: Literal) {
  if not clocks.is_empty() {
    <span class="with-icon">
      <svg
        class="clock-face"
        viewBox="-12 -12 24 24"
        width="22"
        height="22"
        fill="none"
        aria-hidden="true"
      >
        <circle r="9" stroke="currentColor" opacity="0.35"/>
        for hour in 1..=12 {
          if clocks.any(position => position.covers(hour)) {
            // This is the twelfth of the wall at the crown, turned to its hour.
            <path
              d="M-2.5 -8.65A9 9 0 0 1 2.5 -8.65"
              transform="rotate({hour * 30})"
              stroke={color}
              stroke-width="5"
            />
          }
        }
      </svg>
      {clocks_text(clocks)}
    </span>
  }
}

pub view PlacedClock(row: EntryRow, is_reversed: Bool) {
  live placed = row.clocks.map(position => if is_reversed { position.mirrored() } else { position })

  <ClockFace clocks={@placed} color={category_of(row.kind).color}/>
  if @placed != row.clocks {
    <small class="muted">" (logged {clocks_text(row.clocks)})"</small>
  }
}

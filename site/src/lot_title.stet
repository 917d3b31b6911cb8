// How a lot is named in a table.
import ../../share/slates { Colour, Slate }

// A swatch is this many millimetres across, unless its slate is larger.
const swatch_size = 660

// The lot's name and `detail`, after one of its slates, which is drawn to scale.
pub view LotTitle(name: Str, slate: Slate, colour: Colour, detail: Str, note: Str = "") {
  live box = max(swatch_size, max(slate.length, slate.width))

  <span class="lot-title">
    <svg class="swatch colour-{colour.name}" viewBox="0 0 {@box} {@box}" aria-hidden="true">
      <rect
        x={(@box - slate.width) / 2}
        y={(@box - slate.length) / 2}
        width={slate.width}
        height={slate.length}
        rx="24"
      />
    </svg>
    <span>
      <strong>{name}</strong><small>{detail}</small>if not note.is_blank() { <small>{note}</small> }
    </span>
  </span>
}

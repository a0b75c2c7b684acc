// A way to brush a segment without dragging on the chart.
import icons { Icon }
import widgets/floating
import widgets/menus
import widgets/range_slider { Range }
import ../charts/filter { Band }
import ../charts/pace_lines { bottom, top }
import ../desk
import ../format
import ../rules/course { Segment, segment_count, segment_name }

pub view BrushForm() {
  var segment: Segment = 0
  var paces = Range { low: 240, high: 300 }

  fn apply() {
    desk.set_brush(@segment, Band { fastest: @paces.low, slowest: @paces.high })
    menus.close_popover()
  }

  <menus.Popover
    class="ghost small"
    popup_label="Brush a segment"
    placement={floating.Placement { align: :end }}
  >
    view label() { <Icon name={icons.sliders_horizontal}/>"Set a brush" }
    <form on.submit={apply()}>
      <label>
        "Segment"
        <select value={edit @segment}>
          for choice in 0..segment_count { <option value={choice}>{segment_name(choice)}</option> }
        </select>
      </label>
      <div>
        <output>"{format.pace(@paces.low)} to {format.pace(@paces.high)} per kilometer"</output>
        <range_slider.Slider
          aria-label="Pace in seconds"
          min={top}
          max={bottom}
          step={5}
          low_label="Fastest"
          high_label="Slowest"
          value={edit @paces}
        />
      </div>
      <button class="primary">"Brush"</button>
    </form>
  </menus.Popover>
}

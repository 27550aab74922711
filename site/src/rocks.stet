// Draws cores and formations, with a color and a pattern for each kind of rock, as a borehole log
// does. No depths are recorded, so a core's formations are all drawn equally thick.
import ../../share/geology { Layer, Period, Rock }
import ./wording

pub view Swatch(rock: Rock) { <span class="swatch rock rock-{rock.name}"></span> }

pub view PeriodLabel(period: Period) {
  <span class="period"><span style.background-color={period.color}></span>{period.label}</span>
}

pub view NamedStrip(layers: [Layer]) {
  <div class="pictured strata">
    <CoreStrip layers={layers}/>
    <small>{layers.map(layer => layer.name).join(", ")}</small>
  </div>
}

// A core lying on its side, with its top at the start.
view CoreStrip(layers: [Layer]) {
  <span class="strip" aria-hidden="true">
    for layer in layers {
      <span class="rock rock-{layer.rock.name}" data-tip={layer.name}></span>
    }
  </span>
}

// A core standing up, with each formation described beside it.
pub view CoreLog(layers: [Layer]) {
  <ol class="log">
    for layer in layers {
      <li>
        <span class="rock rock-{layer.rock.name}"></span>
        <div>
          <strong>{layer.name}</strong>
          <small class="row muted">
            {layer.rock.label} if layer.period is not :undated {
              <PeriodLabel period={layer.period}/>
            }
          </small>
        </div>
        <span class="badge" class.warning={layer.has_one_example()}>
          "{wording.cores(layer.examples)} held"
        </span>
      </li>
    }
  </ol>
}

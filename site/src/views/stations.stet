// The grill, the fryer and the stove, with what's cooking in each of their places.
import ../rules/chart { Bar }
import ../rules/menu { Station }
import ../shift
import ../words { plate_label }
import ./food { Chips, Food, Steak }
import ./labels { TableChip }

pub view StationPanel(station: Station) {
  live room = shift.service.kitchen.room.at(station)
  live cooking =
    chart.bars(shift.service, station).filter(bar => bar.from <= shift.service.now() < bar.to)

  <section
    class="panel station tone-{station.name}"
    class.full={@cooking.size == @room}
    aria-label={station.label}
  >
    <header><h2>{station.label}</h2><span class="load">"{@cooking.size} of {@room}"</span></header>
    <div class="places" tabindex="-1">
      for place in 0..@room {
        if @cooking.first_where(bar => bar.place == place) is some(bar) {
          <Cooking key={bar.plate.id} bar={bar}/>
        } else {
          <div class="place">
            <svg viewBox="-32 -32 64 64" aria-hidden="true"><Appliance station={station}/></svg>
          </div>
        }
      }
    </div>
  </section>
}

view Cooking(bar: Bar) {
  live dish = bar.plate.dish
  live is_dropped = bar.plate.end is not none

  <button
    class="plain place lit"
    aria-label="Drop {plate_label(bar.plate)}"
    disabled={@is_dropped}
    on.click={shift.call(:drop(bar.plate.id))}
  >
    <svg viewBox="-32 -32 64 64" aria-hidden="true">
      <Appliance station={bar.station}/>
      <g class="food">
        if @dish != :steak {
          <Food dish={@dish}/>
        } else if bar.station == :grill {
          <Steak/>
        } else {
          <Chips/>
        }
      </g>
    </svg>
    <span class="caption">
      if @is_dropped {
        "Dropped"
      } else {
        <TableChip table={bar.plate.seat.table}/>
        " {bar.to - shift.service.now()} min"
      }
    </span>
    <span class="verb">"Drop it"</span>
  </button>
}

view Appliance(station: Station) {
  <rect x="-31" y="-31" width="62" height="62" rx="8" fill="#100e0d"/>
  match station {
    :grill => {
      <rect class="heat" x="-28" y="-28" width="56" height="56" rx="6" fill="#e8491d"/>
      <path
        d="M-30 -22h60M-30 -11h60M-30 0h60M-30 11h60M-30 22h60"
        stroke="#37322f"
        stroke-width="7"
      />
    }
    :fryer => {
      <rect class="heat" x="-26" y="-26" width="52" height="52" rx="5" fill="#7d5410"/>
      <path d="M-26 -13h52M-26 0h52M-26 13h52M-13 -26v52M0 -26v52M13 -26v52" stroke="#ffffff22"/>
      <rect
        x="-26"
        y="-26"
        width="52"
        height="52"
        rx="5"
        fill="none"
        stroke="#6b665f"
        stroke-width="2"
      />
    }
    :stove => {
      <circle
        class="heat"
        r="27"
        fill="none"
        stroke="#4aa8ff"
        stroke-width="5"
        stroke-dasharray="3 2.3"
      />
      <circle r="24" fill="#292625" stroke="#57514b" stroke-width="2"/>
    }
  }
}

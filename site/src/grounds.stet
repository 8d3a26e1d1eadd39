// The grounds that an examiner chooses from, and the fields for choosing one.
import editing { Draft }
import ../../share/chart { Column }
import ../../share/decision { Decision }
import ../../share/prior_art { InventionId, PriorArt }

pub table Ground | label: Str              | hint: Str                                      | cites: Int {
  allowed        | "Allow"                 | "It's new, and it isn't obvious."              | 0
  anticipated    | "Reject as anticipated" | "One invention already has every feature."     | 1
  obvious        | "Reject as obvious"     | "Anyone would think of combining two of them." | 2
  unclear        | "Reject as unclear"     | "The features don't add up to an invention."   | 0
  undisclosed    | "Reject as undisclosed" | "The client's invention lacks a feature."      | 0
}

fn Ground.is_offered(self, art: PriorArt) -> Bool {
  @cites <= art.inventions.size and (self is not :undisclosed or art.client is not none)
}

fn Ground.explained(self, art: PriorArt) -> Text {
  if self is :allowed and art.client is not none {
    return "{@hint} The client's invention has every feature of the claim."
  }

  @hint
}

// It's none until a ground and the inventions that it needs have been chosen.
pub fn decided(ground: Ground?, first: InventionId?, second: InventionId?) -> Decision? {
  match try ground {
    :allowed => :allowed
    :anticipated => :anticipated(try first)
    :obvious => :obvious(try first, try second)
    :unclear => :unclear
    :undisclosed => :undisclosed
  }
}

pub view GroundChoice(art: PriorArt, edit chosen: Draft<Ground?>) {
  <fieldset class="grounds" aria-label="Decision">
    for option in Ground.all if option.is_offered(art) {
      <label>
        <input
          type="radio"
          name="ground"
          aria-label={option.label}
          value={option}
          checked={edit @chosen}
        />
        <span><b>{option.label}</b><small>{option.explained(art)}</small></span>
      </label>
    }
  </fieldset>
}

// A field for each invention that the ground cites.
pub view Citations(
  ground: Ground?,
  chart: [Column],
  edit first: Draft<InventionId?>,
  edit second: Draft<InventionId?>,
) {
  cites = ground?.cites else 0

  if cites > 0 {
    <div class="beside">
      <InventionSelect label="Invention cited" chart={chart} chosen={edit @first}/>
      if cites > 1 {
        <InventionSelect label="Combined with" chart={chart} chosen={edit @second}/>
      }
    </div>
  }
}

view InventionSelect(label: Str, chart: [Column], edit chosen: Draft<InventionId?>) {
  <label>
    {label}
    <select value={edit @chosen}>
      <option value="">"Choose one…"</option>
      for column in chart key column.invention.id {
        <option value={column.invention.id}>{column.invention.details.name}</option>
      }
    </select>
  </label>
}

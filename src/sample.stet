// Terms, inventions and rivals about stools, for a first exercise. The products are made up.
import ../share/prior_art {
  Description, Features, Invention, InventionDetails, InventionName, PriorArt, Year,
}
import ../share/terms { Tree }
import ./state { Rivals }
import ./tree_edits

const outline = """
  seat
    rigid seat
      plank seat
      molded seat
    fabric seat
      canvas sling
      mesh seat
    padded seat
      saddle
  support
    leg
      fixed leg
      folding leg
      telescoping leg
    pedestal
      gas column
      threaded column
  fastener
    screw
      wood screw
      machine screw
      thumbscrew
    rivet
    peg
    magnet
  foot
    rubber foot
    spike
    wheel
      caster
        locking caster
  carrier
    handle
    shoulder strap
  rest
    backrest
    footrest
  storage
    drawer
    pocket
    cup holder
  """

// `features` has the terms' names, with commas between them.
table Stool | title: InventionName | year: Year | features: Str {
  milking   | "Milking stool"      | 1820       | "plank seat, fixed leg, peg, handle"
  camp      | "Camp stool"         | 1863       | "canvas sling, folding leg, rivet, shoulder strap"
  piano     | "Piano stool"        | 1887       | "padded seat, threaded column, wood screw, caster"
  shooting  | "Shooting stick"     | 1908       | "seat, telescoping leg, spike, handle, fastener"
  cobbler   | "Cobbler's stool"    | 1924       | "plank seat, fixed leg, wood screw, drawer, footrest"
  drafting  | "Drafting stool"     | 1971       | "molded seat, gas column, machine screw, locking caster, backrest, footrest"
  angler    | "Angler's stool"     | 1994       | "mesh seat, folding leg, screw, rubber foot, pocket, backrest"
}

table description(stool: Stool) -> Description {
  :milking  => "Three legs are pegged into a plank, which has a handle for carrying it from cow to cow."
  :camp     => "Two riveted frames cross under a strip of canvas, and fold flat to hang from a shoulder."
  :piano    => "A cushion spins up and down on a threaded column, over a base that rolls."
  :shooting => "A walking stick whose handle opens to sit on. The catalog doesn't say what holds it together."
  :cobbler  => "A low bench with a drawer for tacks, and a rail to brace a foot against."
  :drafting => "A tall seat that rises at the pull of a lever, on casters that lock."
  :angler   => "A folding seat that drains, with a pocket for tackle and feet that grip wet rock."
}

const festival_stool = "saddle, folding leg, thumbscrew, rubber foot, shoulder strap, cup holder"

table Rival | title: InventionName | features: Str {
  copycat   | "Copycat stool"      | "saddle, folding leg, thumbscrew, rubber foot, shoulder strap, cup holder, backrest"
  stadium   | "Stadium stool"      | "molded seat, folding leg, rivet, handle, cup holder"
  hiker     | "Hiker's stool"      | "mesh seat, telescoping leg, machine screw, spike, shoulder strap, pocket"
  painter   | "Painter's stool"    | "padded seat, folding leg, magnet, caster"
  budget    | "Budget stool"       | "canvas sling, folding leg, rivet"
}

pub fn stools() -> PriorArt {
  tree = tree_edits.add_outline(Tree {}, none, outline)
  inventions = Stool.all.map(stool => Invention {
    id: Int(stool) + 1,
    details: InventionDetails {
      name: stool.title,
      year: stool.year,
      description: description(stool),
      features: named(tree, stool.features),
    },
  })

  client = product(inventions.size + 1, "Festival stool", named(tree, festival_stool))
  PriorArt { tree, inventions, next_invention_id: client.id + 1, client }
}

pub fn rivals() -> Rivals {
  tree = stools().tree
  products = Rival.all.map(it => product(Int(it) + 1, it.title, named(tree, it.features)))
  Rivals { products, next_id: products.size + 1 }
}

fn product(id: Int, name: InventionName, features: Features) -> Invention {
  Invention { id, details: InventionDetails { name, year: none, description: "", features } }
}

fn named(tree: Tree, names: Str) -> Features {
  names.split(',').list().map(name => {
    tree.terms.keys().first_where(id => tree.name(id) == name.trim())
      else panic("it's in the outline")
  })
}

import calls { Seen }
import test_tabs { css }
import server/scenarios
import ./classroom { Classroom }
import ./docket
import ./exercises { Details }
import ./inventions
import ./main { play }
import ./people { invited }
import ./rivals
import ./sample_tree
import ./small_tree { saddle }
import ./vocabulary

with scenarios

const next_term = Details { title: "Next term", brief: "" }

test "an instructor loads the sample" with test_tabs {
  play(() => {
    room = Classroom()
    expect not room.ann.open_tab("/exercises/{room.id}").is_visible("Load the sample")
    desk = room.ida.open_tab("/exercises/{room.id}")
    desk.click("Load the sample")
    expect not desk.is_visible("Load the sample")
    desk.click("Inventions")
    expect desk.count(css(".invention")) == 7
    expect desk.texts(css(".invention:first-child li"))
      == ["plank seat", "fixed leg", "peg", "handle"]
  })
}

test "an instructor copies an exercise's terms and inventions, without its claims" with test_tabs {
  play(() => {
    room = small_tree.with_four_claims()
    room.add_client([saddle])
    id = room.ida.send(Server.exercises.create(next_term))
    desk = room.ida.open_tab("/exercises/{id}")
    desk.click("Copy another exercise")
    desk.click("Stools")
    expect room.ida.send(Server.library.prior_art(id)) == room.art()
    expect room.ida.send(Server.docket.rows(id)).is_empty()
  })
}

test "nothing is loaded over existing terms, or copied from someone else's exercise" {
  play(() => {
    room = small_tree.with_terms()
    expect room.ida.send(Server.head_start.load_sample(room.id)) fails e
      and e.message.contains("already has terms")

    joe = invited("joe", :instructor).0
    copying = Server.head_start.copy_from(joe.send(Server.exercises.create(next_term)), room.id)
    expect joe.send(copying) fails e and e.kind is :not_found
    _ = joe.send(Server.exercises.join(room.code()))
    expect joe.send(copying) fails e and e.kind is :forbidden
  })
}

test "a student who chose a term that was then deleted doesn't claim one of the sample's" {
  play(() => {
    room = Classroom()
    room.ida.send(Server.vocabulary.add(room.id, none, "glue"))
    glue = room.art().tree.terms.keys()[0]
    room.ida.send(Server.vocabulary.delete(room.id, glue, Seen.of("glue")))
    room.ida.send(Server.head_start.load_sample(room.id))
    expect room.file(room.ann, none, [glue]) fails e
      and e.message == "One of those terms has been deleted."
  })
}

// Each term's path, and then each invention's features.
fn in_words(art: PriorArt) -> List<Text> {
  lists = art.tree.in_order().map(id => art.tree.path(id))
    + art.described().map(it => it.details.features.map(id => id))
  lists.map(ids => ids.map(id => art.tree.name(id)).join("/"))
}

test "the sample reads the same in an exercise that has been emptied, and can be added to" {
  play(() => {
    room = Classroom()
    room.ida.send(Server.vocabulary.add(room.id, none, "glue\ntape"))
    room.add_invention("Envelope", [1])
    room.ida.send(Server.inventions.delete(room.id, Seen.of(room.art().inventions[0])))
    room.ida.send(Server.vocabulary.delete(room.id, 1, Seen.of("glue")))
    room.ida.send(Server.vocabulary.delete(room.id, 2, Seen.of("tape")))
    room.ida.send(Server.head_start.load_sample(room.id))
    expect in_words(room.art()) == in_words(sample.stools())

    room.ida.send(Server.vocabulary.add(room.id, none, "glue"))
    room.add_invention("Envelope", [room.art().tree.next_id - 1])
    expect room.art().tree.terms.size == sample.stools().tree.terms.size + 1
    expect room.art().inventions.map(it => it.id) == [2, 3, 4, 5, 6, 7, 8, 10]
    expect room.client().id == 9
  })
}

fn products(room: Classroom) -> List<Text> {
  tree = room.art().tree
  ([room.client()] + room.rivals()).map(it => {
    "{it.details.name}: {it.details.features.map(id => tree.name(id)).join(", ")}"
  })
}

const sample_products: List<Text> = [
  "Festival stool: saddle, folding leg, thumbscrew, rubber foot, shoulder strap, cup holder",
  "Copycat stool: saddle, folding leg, thumbscrew, rubber foot, shoulder strap, cup holder, backrest",
  "Stadium stool: molded seat, folding leg, rivet, handle, cup holder",
  "Hiker's stool: mesh seat, telescoping leg, machine screw, spike, shoulder strap, pocket",
  "Painter's stool: padded seat, folding leg, magnet, caster",
  "Budget stool: canvas sling, folding leg, rivet",
]

test "the sample has a client's invention and five rivals" {
  play(() => {
    expect products(sample_tree.with_two_claims()) == sample_products
  })
}

test "a copy's rivals are secret, even in an exercise that was emptied after its own reveal" {
  play(() => {
    source = sample_tree.with_two_claims()
    source.reveal_rivals()
    room = Classroom { ..source, id: source.ida.send(Server.exercises.create(next_term)) }
    _ = room.ann.send(Server.exercises.join(room.code()))
    room.ida.send(Server.vocabulary.add(room.id, none, "glue"))
    room.add_rival("Envelope", [1])
    room.reveal_rivals()
    room.delete_rival("Envelope")
    room.ida.send(Server.vocabulary.delete(room.id, 1, Seen.of("glue")))

    room.ida.send(Server.head_start.copy_from(room.id, source.id))
    expect products(room) == sample_products
    expect room.ann.send(Server.rivals.list(room.id)) fails e and e.kind is :forbidden
    expect source.ann.send(Server.rivals.list(source.id)).size == 5

    room.add_rival("Bench", room.terms(["seat"]))
    expect room.rivals().map(it => it.id) == [2, 3, 4, 5, 6, 7]
  })
}

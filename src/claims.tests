import server/scenarios { kill, start }
import ./application { worded }
import ./classroom { Classroom, fastener, handle, leg, saddle, screw, seat }
import ./main { play }
import ./vocabulary

with scenarios

test "each student's claims are numbered from 1, and are charted with what they inherit" {
  play(() => {
    room = Classroom.with_inventions()
    room.file(room.ann, none, [seat, fastener])
    room.file(room.bo, none, [saddle])
    room.file(room.ann, 1, [handle])
    expect room.claims(room.ann).map(it => (it.number, it.is_anticipated))
      == [(1, true), (2, false)]
    expect room.claims(room.ann)[1].features == [seat, fastener, handle]
    expect room.claims(room.bo).map(it => (it.number, it.is_anticipated)) == [(1, false)]
  })
}

test "a student can't build on a classmate's claim, or claim a term that isn't there" {
  play(() => {
    room = Classroom.with_inventions()
    room.file(room.ann, none, [seat])
    expect room.file(room.bo, 1, [leg]) fails e and e.message.contains("earlier claim of your own")
    expect room.file(room.bo, none, [99]) fails e and e.message.contains("has been deleted")
  })
}

test "the instructor doesn't write claims" {
  play(() => {
    room = Classroom.with_inventions()
    expect room.file(room.ida, none, [seat]) fails e and e.kind is :forbidden
  })
}

test "a claim is filed once, even if it's sent again after the server is killed" {
  play(() => {
    room = Classroom.with_inventions()
    same_call = room.ann.with_header("idempotency-key", "k1")
    filing = Server.claims.file(room.id, worded(none, [screw]))
    expect same_call.send(filing) == 1
    kill()
    start([])
    expect same_call.send(filing) == 1 and room.claims(room.ann).size == 1
  })
}

test "a term that a claim has can't be deleted" {
  play(() => {
    room = Classroom.with_inventions()
    room.file(room.bo, none, [saddle])
    expect room.ida.send(Server.vocabulary.delete(room.id, saddle, Seen.of("saddle"))) fails e
      and e.message == "“saddle” is a feature of bo's claim 1, so it can't be deleted."
  })
}

// The vats that all connections share, and what each request does to them.
import shared_state { SharedState, Table, Visitor }
import ./reply { Reply }
import ./request { Request }
import ./vat { Event, Limits, Time, Vat }

const max_vats = 64

pub shared port Shared = SharedState<Creamery>

pub type Creamery { vats: Table<Text, Vat> = Table() }
  claim @vats.size() <= 64

fn Creamery.visit_tables(edit self, edit visitor: Visitor) { @vats.visit(edit visitor) }

pub fn new() -> SharedState<Creamery> { shared_state.new(Creamery {}, Creamery.visit_tables) }

pub fn Creamery.handle(edit self, request: Request) -> Reply {
  // A request that's refused changes no vat, and nor do STATUS, WHY and BREAKS.
  claim if result is :refused(_) or request.action is :status | :why(_) | :breaks {
    every name: Text { @vats.get(name) == (old @vats).get(name) }
  }

  // A request leaves every other vat alone.
  claim every other: Text {
    other == request.name or @vats.get(other) == (old @vats).get(other)
  }

  spec before = (old @vats).get(request.name)

  // OPEN never replaces a vat. If there's room, it adds one with the given limits and no readings.
  claim if request.action is :open(limits) {
    if before is not none {
      result == :refused(:exists)
    } else if (old @vats).size() == 64 {
      result == :refused(:full)
    } else {
      result == :status(:waiting, 0)
        and @vats.get(request.name) is some(opened)
        and vat.is_fresh(opened, limits)
    }
  }

  // Any other request needs its vat to be open.
  claim if request.action is not :open(_) and before is none { result == :refused(:no_vat) }

  // READ, FAULT and RENNET keep the record that the step function gives, and answer with its reply.
  claim if request.action is :step(event) and before is some(found) {
    @vats.get(request.name) == vat.step(found, event).0 and result == vat.step(found, event).1
  }

  // STATUS reports the vat's own phase and `held`.
  claim if request.action is :status and before is some(found) { vat.reports(result, found) }

  // WHY gives the vat's own outlook.
  claim if request.action is :why(time) and before is some(found) { result == found.why(time) }

  // BREAKS gives the vat's own breaks, in every phase.
  claim if request.action is :breaks and before is some(found) { result == :breaks(found.breaks) }

  // CLOSE deletes the vat, in any phase, which frees its name and its place.
  claim if request.action is :close and before is not none {
    result == :closed and @vats.get(request.name) is none and @vats.size() == (old @vats).size() - 1
  }

  // The harm: nothing but CLOSE undoes a grant, so one batch can't get rennet twice.
  claim if before is some(found) and vat.has_rennet(found) and request.action is not :close {
    @vats.get(request.name) == found
      and (request.action is :status | :breaks or result is :refused(_))
  }

  // The library's table panics if memory is short, or if it's edited outside a change.
  claim never panics except [Table.put, Table.remove]

  match request.action {
    :open(limits) => @open(request.name, limits)
    :step(event) => @step(request.name, event)
    :status => @status(request.name)
    :why(time) => @why(request.name, time)
    :breaks => @breaks(request.name)
    :close => @close(request.name)
  }
}

fn Creamery.open(edit self, name: Str, limits: Limits) -> Reply {
  if @vats.has(name) { return :refused(:exists) }
  if @vats.size() >= max_vats { return :refused(:full) }
  opened = Vat(limits)
  @vats.put(name, opened)
  opened.status()
}

fn Creamery.step(edit self, name: Str, event: Event) -> Reply {
  found = @vats.get(name) else return :refused(:no_vat)
  (next, answer) = vat.step(found, event)
  @vats.put(name, next)
  answer
}

fn Creamery.status(self, name: Str) -> Reply {
  found = @vats.get(name) else return :refused(:no_vat)
  found.status()
}

fn Creamery.why(self, name: Str, time: Time) -> Reply {
  found = @vats.get(name) else return :refused(:no_vat)
  found.why(time)
}

fn Creamery.breaks(self, name: Str) -> Reply {
  found = @vats.get(name) else return :refused(:no_vat)
  :breaks(found.breaks)
}

fn Creamery.close(edit self, name: Str) -> Reply {
  if not @vats.has(name) { return :refused(:no_vat) }
  @vats.remove(name)
  :closed
}

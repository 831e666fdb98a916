// Compares the whole server with a plain list of certificates, over generated uploads, voids and
// crashes. The model uses none of the server's code.
import json { Json }
import random
import server/scenarios { Reply, TestClient, kill, start }
import ../main { with_server }
import ./requests { sign_up, upload_minutes, void }

type Lab = acme | bo

type Percent = Decimal(8)
data Component is Json { value: Percent }
data Window is Json { components: List<Component> }

// The fields of a certificate that say what it states, and where it stands.
data Shown is Json {
  id: Text,
  digits: Int?,
  window: Window,
  cylinder: Text?,
  status: Text = "valid",
  replaces: Text?,
  superseded_by: Text? = none,
  void_reason: Text? = none,
}

data Page is Json { certificates: List<Shown> }
data Entry { lab: Lab, level: Int, shown: Shown }
type Model { entries: List<Entry> = [] }
type Answer = issued | repeat(Shown) | missing | conflict(code: Text, id: Text)

// Counts back from the newest certificate of either lab.
fn Model.id_of(self, back: Int) -> Text { @entries.reversed().get(back)?.shown.id else "unknown" }

// The readings are 5 and `level` hundredths, so only two digits round them.
fn window_for(level: Int, digits: Int?) -> Window {
  hundredths = if digits == 2 { (level + 5) / 10 * 10 } else { level }
  Window { components: [Component { value: Percent.units((500 + hundredths) * 1_000_000) }] }
}

fn Model.answer(
  self,
  lab: Lab,
  level: Int,
  digits: Int?,
  cylinder: Text?,
  replaces: Text?,
) -> Answer {
  own = @entries.filter(it => it.lab == lab)
  alike = own.filter(it => it.level == level and it.shown.cylinder == cylinder)
  if alike.last_where(it => it.shown.digits == digits) is some(same) {
    is_for_digits = alike.any(it => replaces == it.shown.id and it.shown.status == "valid")
    if same.shown.status == "superseded" and is_for_digits { return :issued }
    if same.shown.status != "valid" { return :conflict("not_valid", same.shown.id) }
    if [none, some(same.shown.id), same.shown.replaces].has(replaces) { return :repeat(same.shown) }
    return :conflict("already_certified", same.shown.id)
  }

  if replaces is some(id) {
    named = own.first_where(it => it.shown.id == id) else return :missing
    if named.shown.status != "valid" { return :conflict("not_valid", id) }
    if named.shown.cylinder is some(serial) and cylinder != serial {
      return :conflict("other_cylinder", id)
    }
  }

  for it in own {
    is_rival = cylinder is not none and it.shown.cylinder == cylinder and it.shown.status == "valid"
    if is_rival and replaces != it.shown.id { return :conflict("already_certified", it.shown.id) }
  }

  :issued
}

fn shown_in(reply: Reply) -> Shown { json.decode<Shown>(reply.body) }

fn Model.upload(
  edit self,
  client: TestClient,
  lab: Lab,
  level: Int,
  digits: Int?,
  cylinder: Text?,
  replaces: Text?,
) {
  field = digits.map(count => "{count}")
  reply = upload_minutes(client, ["5.{level.zero_pad(2)}"; 4], cylinder, replaces, field)

  // After a 200 or a 201, whatever the upload named is no longer valid, unless that's its own.
  if reply.status() < 300 and replaces is some(id) and id != reply.text_at("id") {
    named = client.get("/certificates/{id}")
    expect named.status() == 200 and shown_in(named).superseded_by == reply.text_at("id")
  }

  match @answer(lab, level, digits, cylinder, replaces) {
    :repeat(shown) => expect reply.status() == 200 and shown_in(reply) == shown
    :missing => expect reply.status() == 404
    :conflict(code, id) => {
      expect reply.status() == 409
      expect reply.text_at("error") == code and reply.text_at("certificate") == id
    }
    :issued => {
      expect reply.status() == 201
      window = window_for(level, digits)
      shown = Shown { id: reply.text_at("id"), digits, window, cylinder, replaces }
      expect shown_in(reply) == shown
      if edit @entries.first_where(it => replaces == it.shown.id) is some(replaced) {
        replaced.shown.status = "superseded"
        replaced.shown.superseded_by = shown.id
      }

      @entries.push(Entry { lab, level, shown })
    }
  }
}

fn Model.withdraw(edit self, client: TestClient, lab: Lab, id: Str, reason: Str) {
  reply = void(client, id, reason)
  edit named = @entries.first_where(it => it.lab == lab and it.shown.id == id) else {
    expect reply.status() == 404
    return
  }

  named.shown.status = "void"
  if named.shown.void_reason is none { named.shown.void_reason = reason }
  expect reply.status() == 200 and shown_in(reply) == named.shown
}

fn Model.expect_lookups(self, client: TestClient, lab: Lab) {
  own = @entries.filter(it => it.lab == lab).map(it => it.shown).reversed()
  for serial in ["", "A", "B"] {
    for status in ["", "valid", "superseded", "void"] {
      var query = "limit=200"
      if serial != "" { query.add("&cylinder={serial}") }
      if status != "" { query.add("&status={status}") }
      matching = own.filter(it => {
        (serial == "" or it.cylinder == serial) and (status == "" or it.status == status)
      })

      expect json.decode<Page>(client.get("/certificates?{query}").body).certificates == matching
      if serial != "" and status == "valid" {
        reply = client.get("/cylinders/{serial}")
        expect matching == if reply.status() == 404 { [] } else { [shown_in(reply)] }
      }
    }
  }
}

// A run is long, since a conflict takes several steps to set up, and starting a server is slow.
test "the server agrees with a plain list of certificates" (seed: u64) with scenarios {
  set_time_limit(5m)
  with_server(() => {
    clients = [sign_up("acme"), sign_up("bo")]
    var model = Model {}, rng = random.new(seed)
    for step in 0..200 {
      lab = if rng.below(5) == 0 { Lab.bo } else { :acme }
      client = clients[Int(lab)]
      id = model.id_of(rng.below(5))
      if rng.below(5) == 0 {
        model.withdraw(client, lab, id, "step {step}")
      } else {
        cylinders: List<Text?> = [none, "A", "B"]
        digits: List<Int?> = [none, 2, 3]
        replaces: Text? = if rng.below(3) == 0 { none } else { id }

        // Half of the uploads are a recent one again, but for their digits and what they replace.
        (level, cylinder) = match model.entries.reversed().get(rng.below(3)) {
          some(recent) if rng.below(2) == 0 => (recent.level, copy recent.shown.cylinder)
          else => (rng.below(40), cylinders[rng.below(3)])
        }

        model.upload(client, lab, level, digits[rng.below(3)], cylinder, replaces)
      }

      if rng.below(50) == 0 {
        kill()
        start([])
      }

      if step % 40 == 39 { model.expect_lookups(client, lab) }
    }
  })
}

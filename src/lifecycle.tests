// Compares the whole server with a plain list of certificates, over generated uploads, voids and
// crashes. The model uses none of the server's code.
import json { Json }
import server/scenarios { Reply, TestClient, kill, start }
import ./main { with_server }
import ./requests { sign_up, upload_for, void }

// These are all small, so that generated actions often meet.
type Lab = acme | bo
type Cylinder = a | b
type Level = Int where 0 <= it <= 2
type Pick = Int where 0 <= it <= 3  // It counts back from the newest certificate of either lab.

data Upload { level: Level, cylinder: Cylinder?, replaces: Pick? }
type Action = upload(Upload) | withdraw(Pick) | switch_lab | crash
type Actions = List<Action> where it.size <= 16

// The fields of a certificate that say where it stands.
data Shown is Json {
  id: Text,
  cylinder: Text?,
  status: Text = "valid",
  replaces: Text?,
  superseded_by: Text? = none,
  void_reason: Text? = none,
}

data Page is Json { certificates: List<Shown> }
data Entry { lab: Lab, level: Level, shown: Shown }
type Model { entries: List<Entry> = [] }
type Answer = issued | repeat(Shown) | missing | conflict(code: Text, id: Text)

fn Model.id_of(self, pick: Pick) -> Text { @entries.reversed().get(pick)?.shown.id else "unknown" }

fn Model.answer(self, lab: Lab, level: Level, cylinder: Text?, replaces: Text?) -> Answer {
  own = @entries.filter(it => it.lab == lab)
  if own.first_where(it => it.level == level and it.shown.cylinder == cylinder) is some(same) {
    if same.shown.status == "valid" { return :repeat(same.shown) }
    return :conflict("not_valid", same.shown.id)
  }

  if replaces is some(id) {
    named = own.first_where(it => it.shown.id == id) else return :missing
    if named.shown.status != "valid" { return :conflict("not_valid", id) }
    if named.shown.cylinder is some(serial) and cylinder != serial {
      return :conflict("other_cylinder", id)
    }
  }

  for it in own {
    is_rival = cylinder is not none and it.shown.cylinder == cylinder and it.shown.status == "valid"
    if is_rival and replaces != it.shown.id { return :conflict("already_certified", it.shown.id) }
  }

  :issued
}

fn shown_in(reply: Reply) -> Shown { json.decode<Shown>(reply.body) }

fn Model.upload(edit self, client: TestClient, lab: Lab, sent: Upload) {
  cylinder = sent.cylinder.map(it => it.name.upper_ascii())
  replaces = sent.replaces.map(pick => @id_of(pick))
  reply = upload_for(client, ["5.{sent.level}"; 4], cylinder, replaces)
  match @answer(lab, sent.level, cylinder, replaces) {
    :repeat(shown) => expect reply.status() == 200 and shown_in(reply) == shown
    :missing => expect reply.status() == 404
    :conflict(code, id) => {
      expect reply.status() == 409
      expect reply.text_at("error") == code and reply.text_at("certificate") == id
    }
    :issued => {
      expect reply.status() == 201
      shown = Shown { id: reply.text_at("id"), cylinder, replaces }
      expect shown_in(reply) == shown
      if edit @entries.first_where(it => replaces == it.shown.id) is some(replaced) {
        replaced.shown.status = "superseded"
        replaced.shown.superseded_by = shown.id
      }

      @entries.push(Entry { lab, level: sent.level, shown })
    }
  }
}

fn Model.withdraw(edit self, client: TestClient, lab: Lab, pick: Pick, reason: Str) {
  id = @id_of(pick)
  reply = void(client, id, reason)
  edit named = @entries.first_where(it => it.lab == lab and it.shown.id == id) else {
    expect reply.status() == 404
    return
  }

  named.shown.status = "void"
  if named.shown.void_reason is none { named.shown.void_reason = reason }
  expect reply.status() == 200 and shown_in(reply) == named.shown
}

fn Model.expect_lookups(self, client: TestClient, lab: Lab) {
  own = @entries.filter(it => it.lab == lab).map(it => it.shown).reversed()
  for serial in ["", "A", "B"] {
    for status in ["", "valid", "superseded", "void"] {
      var query = "limit=50"
      if serial != "" { query.add("&cylinder={serial}") }
      if status != "" { query.add("&status={status}") }
      matching = own.filter(it => {
        (serial == "" or it.cylinder == serial) and (status == "" or it.status == status)
      })

      expect json.decode<Page>(client.get("/certificates?{query}").body).certificates == matching
      if serial != "" and status == "valid" {
        reply = client.get("/cylinders/{serial}")
        expect matching == if reply.status() == 404 { [] } else { [shown_in(reply)] }
      }
    }
  }
}

test "the server agrees with a plain list of certificates" (actions: Actions) with scenarios {
  set_time_limit(5m)
  with_server(() => {
    clients = [sign_up("acme"), sign_up("bo")]
    var model = Model {}, lab = Lab.acme
    for step, action in actions {
      match action {
        :upload(sent) => model.upload(clients[Int(lab)], lab, sent)
        :withdraw(pick) => model.withdraw(clients[Int(lab)], lab, pick, "step {step}")
        :switch_lab => lab = if lab is :acme { :bo } else { :acme }
        :crash => {
          kill()
          start([])
        }
      }
    }

    for each_lab in Lab.all { model.expect_lookups(clients[Int(each_lab)], each_lab) }
  })
}

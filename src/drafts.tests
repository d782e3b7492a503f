// Who may discard an import that isn't committed, and how many a member may have.
import server/scenarios
import ./scenes {
  hire, logged_in, make_dry_run, refusal, send_commit, send_file, send_undo, with_server,
}

with scenarios

test "a draft is discarded only by its uploader or an administrator" {
  with_server(() => {
    (ada, mel, bo) = (hire("ada", "administrator"), hire("mel"), hire("bo"))
    for allowed in [mel, ada] {
      id = send_file(mel, "Email\nann@x.com").text_at("id")
      expect bo.delete("/imports/{id}").status() == 403
      expect allowed.delete("/imports/{id}").status() == 204
      expect mel.get("/imports/{id}").status() == 404
    }
  })
}

test "a member has at most 20 drafts" {
  with_server(() => {
    mel = hire("mel")
    for _ in 0..20 { expect send_file(mel, "Email\nann@x.com").status() == 201 }
    expect refusal(send_file(mel, "Email\nann@x.com")) == "409 too_many_drafts"
    expect send_file(hire("bo"), "Email\nann@x.com").status() == 201
  })
}

test "committing or discarding a draft makes room for one more, and an undo doesn't" {
  with_server(() => {
    (ada, mel, file) = (logged_in("owner"), hire("mel"), "email\nann@x.com")
    ids = List.filled_by(20, _ => send_file(mel, file).text_at("id"))
    expect refusal(send_file(mel, file)) == "409 too_many_drafts"

    _ = make_dry_run(ada, ids[0], "email")
    expect send_commit(ada, ids[0]).status() == 200
    expect send_file(mel, file).status() == 201
    expect refusal(send_file(mel, file)) == "409 too_many_drafts"

    expect send_undo(ada, ids[0]).status() == 200
    expect refusal(send_file(mel, file)) == "409 too_many_drafts"

    expect mel.delete("/imports/{ids[1]}").status() == 204
    expect send_file(mel, file).status() == 201
    expect refusal(send_file(mel, file)) == "409 too_many_drafts"
  })
}

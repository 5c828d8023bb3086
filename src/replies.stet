// The conversation on a ticket. Its first entry is the text that the ticket was opened with.
import json { Json }
import sql { Row }
import time { Timestamp }
import server/db { Page, Tx }
import server/http { Created }
import server/row
import server/row_ids { Id }
import server/verbs { Verbs }
import ./access { Credential, Replies, User }
import ./actions
import ./inputs { Message, Paging }
import ./server_time
import ./spans { Second }
import ./tickets
import ./workflow { Action }

pub fn add_routes(edit router: http.Router<Credential>) {
  router.change("POST /tickets/:id/replies", reply_to_ticket)
  router.query("GET /tickets/:id/replies", list_replies)
}

pub table Kind | action: Action {
  comment      | :comment
  question     | :question
  answer       | :answer
}

pub Kind is Json
pub Kind is Row

pub data Reply is Json, Row {
  id: Id<Replies>,
  author_id: Int,
  kind: Kind,
  body: Text,
  created_at: Timestamp,
}

pub fn add(edit tx: Tx, user: User, ticket_id: Int, at: Second, kind: Kind, body: Str) -> Reply {
  row.required(tx.execute_one<Reply>("""
    insert into {access.replies(user).under_parent(ticket_id)} (author_id, kind, body, created_at)
    values ({user.id}, {kind}, {body}, {server_time.timestamp(at)}) returning *
    """))
}

data NewReply is Json { kind: Kind = :comment, body: Message }

fn reply_to_ticket(user: User, edit tx: Tx, id: Int, new: NewReply) -> Created<Reply> {
  // A reply that has had its effect on the clock is saved, as the same kind and at the same time.
  claim after actions.perform(_, _, _, _) returned _ { add called }
  claim before add(_, author, ticket_id, at, kind, _) {
    last actions.perform(user: author, id: ticket_id, action: kind.action) returned (
      _,
      performed_at,
    ) and performed_at == at
  }

  (_, now) = actions.perform(edit tx, user, id, new.kind.action)
  Created(add(edit tx, user, id, now, new.kind, new.body))
}

fn list_replies(user: User, edit tx: Tx, id: Int, paging: Paging) -> Page<Reply> {
  _ = tickets.find(edit tx, user, id)
  tx.page<Reply>(access.replies(user).where("ticket_id = {id}"), "id", paging.page())
}

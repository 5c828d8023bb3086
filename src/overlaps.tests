// What the tests of two overlapping requests share. Ann has to be account 2.
import server/scenarios { set_peer }
import server/test_db
import ./scenes { call_time, run_sql }

// The two requests' statuses, and all that's saved of the round's tickets but for ids and times.
pub data Ending { statuses: (Int, Int), tickets: List<List<Text?>> }

// Plays one round with a slow database. The next begins with no holiday, and no running clock.
pub fn play(requests: fn() -> (Int, Int)) -> Ending {
  set_peer("sql", :slow(call_time))
  statuses = requests()
  set_peer("sql", :ok)
  tickets = test_db.rows("""
    select status, priority, deadline::text, deadline_day::text,
      (select count(*) from reply where ticket_id = ticket.id)::text,
      (select array_agg((kind, actor_id, status, priority, agent_id) order by id)
        from clock_event where ticket_id = ticket.id)::text
    from ticket where subject <> 'Done' order by id
    """)

  run_sql("""
    with done as (
        update ticket set subject = 'Done', status = 'closed' where subject <> 'Done' returning *),
      cleared as (delete from holiday)
    insert into clock_event (ticket_id, at, kind, actor_id, status, priority, agent_id)
    select id, now(), 'closed', 2, status, priority, agent_id from done
    """)
  Ending { statuses, tickets }
}

// The migrations, on rows that an older build saved.
import keys
import sql
import server/scenarios
import server/test_db
import ./database_rules
import ./main
import ./scenes { listed, manager, report_for }

with scenarios
with keys.Keys, keys.KeyChecks = scenes.fake_keys()

fn steps_before(step: db.Step) -> List<db.Step> {
  at = Migrations.steps.find_where(listed => listed.statement() == step.statement())
    else panic("not a migration")
  copy Migrations.steps[..at]
}

// Gus is account 3, and Hal is 4. Only the first and the last of these 2,500 tickets are missed, so
// one of the migration's batches has nothing to fill. Hal took the first late, and the last in
// time.
const saved_by_an_older_build: sql.Sql = """
  insert into customer (name) values ('Acme');
  insert into account (name, role, customer_id)
  values ('ann', 'customer', 1), ('Gus', 'agent', null), ('Hal', 'agent', null);
  insert into calendar (name, time_zone) values ('Office', 'UTC');
  insert into contract values (1, 1, 1, 960, 480, 240, 60);
  with added as (
    insert into ticket (
      customer_id, contract_id, subject, opened_at, status, priority, agent_id, deadline, deadline_day)
    select 1, 1, 'Old', '2027-02-01 09:00', 'closed', 'urgent', 4, deadline, deadline::date
    from (select case when n in (1, 2500) then timestamptz '2027-02-01 10:00' end as deadline
      from generate_series(1, 2500) n) deadlines
    returning *)
  insert into clock_event (ticket_id, at, kind, actor_id, status, priority, agent_id)
  select id, date '2027-02-01' + at::time, kind, 2, event.status, priority, event.agent_id
  from added, lateral (values
    (1, '09:00', 'opened', 'open', null),
    (2, '09:10', 'assigned', 'open', 3),
    (3, case id when 1 then '10:00:01' else '10:00:00' end, 'assigned', 'open', 4),
    (4, case when deadline is null then '10:00' else '10:45' end, 'closed', 'closed', 4)
  ) event (position, at, kind, status, agent_id)
  order by id, position
  """

test "tickets that were already saved get the agent who had them at their deadline" {
  test_db.run(
    main.main,
    steps_before(database_rules.add_deadline_agent),
    inserts: [saved_by_an_older_build],
    () => {
      expect test_db.rows(
        "select id || ' ' || deadline_agent_id from ticket where deadline_agent_id is not null order by id"
      ) == [["1 3"], ["2500 4"]]
      expect test_db.rows("select id from account where (away or max_open is not null)") == []
      expect listed(manager(), "missed_agent_id=3") == [1]
      expect report_for("2027-02").json_at("customers.0.breakdown")
        == `[{"priority":"urgent","agent_id":3,"agent_name":"Gus","missed":1},`
          + `{"priority":"urgent","agent_id":4,"agent_name":"Hal","missed":1}]`
    },
  )
}

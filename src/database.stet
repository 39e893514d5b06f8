// The tables, and the rules that the database itself keeps.
//
// The steps below are a history, in which some rules are dropped or replaced. Apart from the keys,
// and the values that a column allows, these are the rules that hold today. When a step changes
// them, change this list too.
//
// What's saved stays as it is:
// - No revision, analysis, finding, safeguard, support or signature is updated (revision_is_final,
//   analysis_is_final and so on).
// - No revision, finding or signature is deleted (revision_is_kept, finding_is_kept and
//   signature_is_kept), and no cause goes back to an earlier revision (revision_never_falls).
// - A signed analysis gains no finding (signed_gains_no_finding), and neither gains nor loses a
//   safeguard or a cause of a support (signed_gains_no_safeguard, signed_loses_no_safeguard,
//   signed_gains_no_support and signed_loses_no_support).
//
// A signature is only saved if:
// - Each single fault has a safeguard that isn't defeated
//   (signed_singles_are_addressed_undefeated).
// - The analysis's counts are those of its findings (signed_counts_are_right).
// - No later analysis of its tree is signed (signed_is_latest).
// - Its tree and its supports are current (signed_logic_is_current), and have just the causes that
//   they reach (signed_tree_is_whole and signed_supports_are_whole). The trigger check_signed_tree
//   checks these three, with the function that's in the step check_signed_supports.
//
// In each row:
// - An account has a team exactly when it's an engineer's (only_engineers_have_teams), and
//   account 1 has no token (first_admin_has_no_token).
// - A revision has inputs exactly when it's a branch's (only_branches_have_inputs).
// - A defeated safeguard has a `fails_with` (defeat_needs_a_support).
import server/db
import server/db_rules
import server/idempotency_sql

pub type Migrations {}

// At startup the server runs any of these that it hasn't run before. To change a table, add a step
// at the end, and never edit one that has run.
pub Migrations is db.Schema {
  steps = [
    db.app_id("5b5ef765288413f8"),
    idempotency_sql.create_table,
    db.step(
      "create_account",
      """
        create table account (
          id bigserial primary key,
          name text not null,
          role text not null check (role in ('engineer', 'reviewer', 'admin')),
          token_hash bytea unique);
        insert into account (name, role) values ('admin', 'admin')
        """,
    ),
    db.step(
      "create_team",
      """
        create table team (id bigserial primary key, name text not null unique);
        alter table account
          add column team_id bigint references team,
          add constraint only_engineers_have_teams
            check ((role = 'engineer') = (team_id is not null))
        """,
    ),
    // A cause points to its current revision. Earlier ones are kept, since analyses refer to them.
    db.step(
      "create_cause",
      """
        create table cause (
          code text collate "C" primary key,
          team_id bigint not null references team,
          revision bigint not null);
        create index cause_by_team on cause (team_id, code);
        create table cause_revision (
          code text collate "C" not null references cause,
          revision bigint not null,
          title text not null,
          kind text not null check (kind in ('fault', 'all_of', 'any_of')),
          inputs text[] not null,
          author_id bigint not null references account,
          made_at timestamptz not null default now(),
          primary key (code, revision),
          constraint only_branches_have_inputs check ((kind = 'fault') = (cardinality(inputs) = 0)));
        alter table cause
          add foreign key (code, revision) references cause_revision deferrable initially deferred
        """,
    ),
    db_rules.on_update("revision_is_final", "cause_revision", "false"),
    db_rules.on_delete("revision_is_kept", "cause_revision", "false"),
    db_rules.on_update("revision_never_falls", "cause", "new.revision >= old.revision"),
    db.step(
      "create_tree",
      `create table tree (event text collate "C" primary key references cause)`,
    ),
    // An analysis has a row for each cause of its tree, with the revision that it was made from.
    // `partners` and `defeated_branches` hold the positions of other rows of the same analysis. Two
    // channels of n faults make n * n pairs, which would be too many to give each a row.
    // `defeated_branches` is an old name for a fault's weak branches (see `Found` in running.stet).
    db.step(
      "create_analysis",
      """
        create table analysis (
          id bigserial primary key,
          event text collate "C" not null references tree,
          author_id bigint not null references account,
          made_at timestamptz not null default now(),
          single_count bigint not null,
          pair_count bigint not null,
          weak_point_count bigint not null);
        create index analysis_by_event on analysis (event, id);
        create table finding (
          analysis_id bigint not null references analysis,
          position integer not null,
          code text collate "C" not null,
          revision bigint not null,
          is_single boolean not null,
          partners integer[] not null,
          defeated_branches integer[] not null,
          primary key (analysis_id, code),
          unique (analysis_id, position),
          foreign key (code, revision) references cause_revision)
        """,
    ),
    db_rules.on_update("finding_is_final", "finding", "false"),
    db_rules.on_delete("finding_is_kept", "finding", "false"),
    db.step(
      "create_safeguard",
      """
        create table safeguard (
          id bigserial primary key,
          analysis_id bigint not null,
          fault text collate "C" not null,
          description text not null,
          reviewer_id bigint not null references account,
          made_at timestamptz not null default now(),
          foreign key (analysis_id, fault) references finding (analysis_id, code));
        create index safeguard_by_fault on safeguard (analysis_id, fault)
        """,
    ),
    db_rules.on_update("safeguard_is_final", "safeguard", "false"),
    db.step(
      "create_signature",
      """
        create table signature (
          analysis_id bigint primary key references analysis,
          signer_id bigint not null references account,
          signed_at timestamptz not null default now(),
          statement text not null)
        """,
    ),
    // signed_singles_are_addressed_undefeated replaces this.
    db_rules.always(
      "signed_singles_are_addressed",
      "signature",
      """
        not exists (
          select 1 from finding
          where finding.analysis_id = signature.analysis_id and finding.is_single and not exists (
            select 1 from safeguard
            where safeguard.analysis_id = finding.analysis_id and safeguard.fault = finding.code))
        """,
    ),
    db_rules.on_update("signature_is_final", "signature", "false"),
    db_rules.on_delete("signature_is_kept", "signature", "false"),
    db_rules.on_update("analysis_is_final", "analysis", "false"),
    db_rules.on_insert(
      "signed_gains_no_safeguard",
      "safeguard",
      "not exists (select 1 from signature where signature.analysis_id = new.analysis_id)",
    ),
    db_rules.on_delete(
      "signed_loses_no_safeguard",
      "safeguard",
      "not exists (select 1 from signature where signature.analysis_id = old.analysis_id)",
    ),
    db.step("index_findings_by_cause", "create index finding_by_cause on finding (code, revision)"),
    // check_signed_tree replaces this.
    db_rules.on_insert(
      "signed_logic_is_current",
      "signature",
      """
        not exists (
          select 1 from finding join cause on cause.code = finding.code
          where finding.analysis_id = new.analysis_id and cause.revision <> finding.revision)
        """,
    ),
    db.step(
      "add_safeguard_origin",
      "alter table safeguard add column copied_from bigint references analysis",
    ),
    db_rules.on_insert(
      "signed_gains_no_finding",
      "finding",
      "not exists (select 1 from signature where signature.analysis_id = new.analysis_id)",
    ),
    // The other rules only look at the findings that are there. A cause without one could be a bare
    // single fault, and an edit to it would reopen nothing. check_signed_tree replaces this.
    db_rules.on_insert(
      "signed_tree_is_whole",
      "signature",
      """
        array(select code from finding where finding.analysis_id = new.analysis_id order by code)
          = array(
            select event from analysis where analysis.id = new.analysis_id
            union
            select unnest(cause_revision.inputs) collate "C"
            from finding join cause_revision
              on cause_revision.code = finding.code and cause_revision.revision = finding.revision
            where finding.analysis_id = new.analysis_id
            order by 1)
        """,
    ),
    db_rules.on_insert(
      "signed_counts_are_right",
      "signature",
      """
        (select (single_count, pair_count, weak_point_count) from analysis
          where analysis.id = new.analysis_id)
        = (select (
            count(*) filter (where is_single),
            coalesce(sum(cardinality(partners)), 0),
            count(*) filter (where cardinality(defeated_branches) > 0))
          from finding where finding.analysis_id = new.analysis_id)
        """,
    ),
    // As db_rules, these two made every new finding and every write to the catalog take turns,
    // since they join tables that aren't tied to one analysis. The trigger only runs at a
    // signature, and refuses with the code that db_rules uses. writes.stet says why it locks and
    // rewrites the causes. The step check_signed_supports replaces this function.
    db.step(
      "check_signed_tree",
      """
        create function check_signed_tree() returns trigger
        language plpgsql set search_path from current as $$
        begin
          perform from analysis where id = new.analysis_id for update;
          update cause set revision = revision where code in (
            select code from cause join finding using (code) where analysis_id = new.analysis_id
            order by code for no key update of cause);

          if exists (
            select 1 from finding join cause using (code)
            where analysis_id = new.analysis_id and cause.revision <> finding.revision)
          then
            raise sqlstate '23R01' using constraint = 'signed_logic_is_current',
              message = 'the transaction would break the rule signed_logic_is_current';
          end if;

          if array(select code from finding where analysis_id = new.analysis_id order by code)
            <> array(
              select event from analysis where id = new.analysis_id
              union
              select unnest(inputs) collate "C" from finding join cause_revision using (code, revision)
              where analysis_id = new.analysis_id
              order by 1)
          then
            raise sqlstate '23R01' using constraint = 'signed_tree_is_whole',
              message = 'the transaction would break the rule signed_tree_is_whole';
          end if;

          return null;
        end $$;
        create constraint trigger check_signed_tree after insert on signature
          deferrable initially deferred for each row execute function check_signed_tree()
        """,
    ),
    db_rules.drop("signed_logic_is_current"),
    db_rules.drop("signed_tree_is_whole"),
    // As a db_rule, this too would conflict with saving an analysis. Triggers run in the order of
    // their names, so check_signed_tree has already locked the event's cause (writes.stet).
    db.step(
      "signed_is_latest",
      """
        create function signed_is_latest() returns trigger
        language plpgsql set search_path from current as $$
        begin
          if exists (
            select 1 from analysis join signature on analysis_id = id
            where event = (select event from analysis where id = new.analysis_id)
              and id > new.analysis_id)
          then
            raise sqlstate '23R01' using constraint = 'signed_is_latest',
              message = 'the transaction would break the rule signed_is_latest';
          end if;

          return null;
        end $$;
        create constraint trigger signed_is_latest after insert on signature
          deferrable initially deferred for each row execute function signed_is_latest()
        """,
    ),
    // Only ADMIN_TOKEN signs in as account 1, so changing that setting leaves no other way in.
    db.step(
      "first_admin_has_no_token",
      """
        update account set token_hash = null where id = 1;
        alter table account
          add constraint first_admin_has_no_token check (id <> 1 or token_hash is null)
        """,
    ),
    // An analysis has a row of `support` for each cause that any of its safeguards' supports has.
    // An older build would copy a defeated safeguard as a sound one, so it must not start.
    db.step(
      "create_support",
      """
        create table support (
          analysis_id bigint not null references analysis,
          code text collate "C" not null,
          revision bigint not null,
          primary key (analysis_id, code),
          foreign key (code, revision) references cause_revision);
        create index support_by_cause on support (code);
        alter table safeguard
          add column fails_with text collate "C",
          add column is_defeated boolean not null default false,
          add foreign key (analysis_id, fails_with) references support,
          add constraint defeat_needs_a_support check (fails_with is not null or not is_defeated);
        create index safeguard_by_support on safeguard (analysis_id, fails_with)
          where fails_with is not null
        """,
    ).block_rollback(),
    db_rules.on_update("support_is_final", "support", "false"),
    db_rules.on_insert(
      "signed_gains_no_support",
      "support",
      "not exists (select 1 from signature where signature.analysis_id = new.analysis_id)",
    ),
    db_rules.on_delete(
      "signed_loses_no_support",
      "support",
      "not exists (select 1 from signature where signature.analysis_id = old.analysis_id)",
    ),
    db_rules.always(
      "signed_singles_are_addressed_undefeated",
      "signature",
      """
        not exists (
          select 1 from finding
          where finding.analysis_id = signature.analysis_id and finding.is_single and not exists (
            select 1 from safeguard
            where safeguard.analysis_id = finding.analysis_id and safeguard.fault = finding.code
              and not safeguard.is_defeated))
        """,
    ),
    db_rules.drop("signed_singles_are_addressed"),
    // check_signed_tree now treats the supports' causes as it does the tree's. It locks both in one
    // statement, so that two signatures can't take them in different orders.
    db.step(
      "check_signed_supports",
      """
        create or replace function check_signed_tree() returns trigger
        language plpgsql set search_path from current as $$
        begin
          perform from analysis where id = new.analysis_id for update;
          update cause set revision = revision where code in (
            select code from cause where code in (
              select code from finding where analysis_id = new.analysis_id
              union all select code from support where analysis_id = new.analysis_id)
            order by code for no key update);

          if exists (
            select 1 from finding join cause using (code)
            where analysis_id = new.analysis_id and cause.revision <> finding.revision
            union all
            select 1 from support join cause using (code)
            where analysis_id = new.analysis_id and cause.revision <> support.revision)
          then
            raise sqlstate '23R01' using constraint = 'signed_logic_is_current',
              message = 'the transaction would break the rule signed_logic_is_current';
          end if;

          if array(select code from finding where analysis_id = new.analysis_id order by code)
            <> array(
              select event from analysis where id = new.analysis_id
              union
              select unnest(inputs) collate "C" from finding join cause_revision using (code, revision)
              where analysis_id = new.analysis_id
              order by 1)
          then
            raise sqlstate '23R01' using constraint = 'signed_tree_is_whole',
              message = 'the transaction would break the rule signed_tree_is_whole';
          end if;

          if array(select code from support where analysis_id = new.analysis_id order by code)
            <> array(
              select fails_with from safeguard
              where analysis_id = new.analysis_id and fails_with is not null
              union
              select unnest(inputs) collate "C" from support join cause_revision using (code, revision)
              where analysis_id = new.analysis_id
              order by 1)
          then
            raise sqlstate '23R01' using constraint = 'signed_supports_are_whole',
              message = 'the transaction would break the rule signed_supports_are_whole';
          end if;

          return null;
        end $$
        """,
    ),
    // A correction replaces a safeguard's row. `first_id` is then the id that it had before any
    // correction, which keeps its place in the list.
    db.step("add_safeguard_first_id", "alter table safeguard add column first_id bigint"),
    db.step(
      "index_safeguards_by_place",
      """
        create unique index concurrently if not exists safeguard_by_place
          on safeguard (analysis_id, coalesce(first_id, id))
        """,
    ),
    // An older build would work out a new analysis's backups by the old rule, so it must not start.
    db.step(
      "add_analysis_weak_point_rule",
      """
        alter table analysis add column weak_point_rule text not null default 'brings_about'
          check (weak_point_rule in ('brings_about', 'weakens'))
        """,
    ).block_rollback(),
  ]
}

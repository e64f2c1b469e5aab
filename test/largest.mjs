#!/usr/bin/env node
// Runs the built server with the largest building that it allows, 100 floors of 50 apartments, and
// checks the visits, the spread, the notices and where to go back. A third of it has sightings,
// after a year of monthly treatments.
import assert from "node:assert/strict";
import { call, daysAgo, timed, withServer } from "./support/server.mjs";

await withServer(async () => {
  assert.equal(await timed("apartments/add_floors", { lowest: 0, highest: 99, width: 50 }), 5000);
  const apartments = await call("apartments/list");
  const idsWhere = (test) => apartments.filter((it) => test(it.details.place)).map((it) => it.id);

  for (let month = 1; month <= 12; month++) {
    await call("treatments/record", { apartment_ids: idsWhere(() => true), at: daysAgo(30 * month) });
  }

  const alone = idsWhere(({ floor, position }) => floor === 0 && position === 10);
  await call("treatments/record", { apartment_ids: alone, at: daysAgo(5) });

  // Floors 1, 4, 7 and so on have sightings, so each visit is three floors, and floor 99 is in none.
  const affected = idsWhere(({ floor }) => floor % 3 === 1);
  for (let done = 0; done < affected.length; done += 10) {
    const reportIn = (apartment_id) => call("reports/add", { apartment_id, finding: "cockroaches" });
    await Promise.all(affected.slice(done, done + 10).map(reportIn));
  }

  const survey = await timed("survey/current");
  assert.equal(survey.visits.length, 33);
  assert.equal(survey.apartments.filter((it) => it.visit).length, 4950);
  for (const it of survey.apartments) {
    assert.equal(it.seen_today, it.open_sightings.find((at) => at.startsWith(survey.today)));
  }
  assert.deepEqual((await timed("spread/cases")).map((it) => it.name), ["010"]);

  // Every visit is booked for one day.
  const tomorrow = daysAgo(-1).slice(0, 10);
  const slotsOf = (visit, day) =>
    survey.apartments.filter((it) => it.visit === visit).map((it) => ({ apartment_id: it.id, day }));
  for (const { number } of survey.visits) {
    await call("bookings/book", { seen: slotsOf(number), day: tomorrow });
  }

  const { notices } = await timed("notices/for_day", { day: tomorrow });
  const inVisits = survey.apartments.filter((it) => it.visit);
  assert.deepEqual(notices.map((it) => it.name), inVisits.map((it) => it.name));
  assert.equal(notices.filter((it) => it.lines.sighting).length, 1650);
  await call("bookings/cancel", { seen: survey.visits.flatMap((it) => slotsOf(it.number, tomorrow)) });

  // Treating only the affected floors misses those on each side of them.
  await timed("treatments/record", { apartment_ids: affected, is_just_now: true });
  const [apartment_id] = idsWhere(({ floor }) => floor === 2);
  await timed("failed_tries/record", { apartment_id, reason: "refused" });
  const left = (await timed("survey/current")).apartments;
  assert.equal(left.filter((it) => it.missed).length, 3300);
  assert.equal(left.filter((it) => it.follow_up).length, 1650);
  assert.deepEqual(left.filter((it) => it.tries).map((it) => it.name), ["201"]);

  const day = daysAgo(-3).slice(0, 10);
  await timed("bookings/book", { seen: [{ apartment_id }], day });
  const { booked, entries } = await timed("timeline/of", { apartment_id });
  assert.equal(booked, day);
  await timed("failed_tries/remove", { seen: entries[0].stamp });
});

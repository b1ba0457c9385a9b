// A saved third night that has a pipe of every kind, and the fourth that goes on from it.
import json
import server/scenarios { CommandResult, run_command, write_file }
import ./evidence { Session }
import ./made_up { header }
import ./plan { Plan }
import ./scene { files_in, output_of, refusal, with_map, write_recordings }
import ./town { End }

with scenarios

const wednesdays_plan = `
  {"pipes": [
    {"name":"mill-lane","from":"mill","to":"church","days_overdue":122,"traffic":0,"taps":0},
    {"name":"weir-road","from":"weir","to":"mill","days_overdue":7,"traffic":0,"taps":0},
    {"name":"tap-row","from":"church","to":"market","days_overdue":32,"traffic":0,"taps":0},
    {"name":"forge-yard","from":"forge","to":"market","days_overdue":10,"traffic":0,"taps":0},
    {"name":"old-drain","from":"market","to":"quay","days_overdue":5,"traffic":0,"taps":0},
    {"name":"ring-road","from":"quay","to":"farm","days_overdue":302,"traffic":0,"taps":0},
    {"name":"new-cut","from":"farm","to":"school","days_overdue":1,"traffic":0,"taps":0},
    {"name":"school-road","from":"school","to":"weir","days_overdue":52,"traffic":0,"taps":0},
    {"name":"farm-track","from":"farm","to":"forge","days_overdue":12,"traffic":0,"taps":0}
  ], "morning":"2020-01-08T05:00:00Z","session_length":500,"seed":1,"night_number":3, "pasts": {
    "mill-lane": {"highest_number":2,"last_heard":1,"figure_on_map":120,"attempts":[
      {"number":1,"finding":{"leak":{"place":61,"strength":80}}},
      {"number":2,"finding":{"leak":{"place":62,"strength":83}}}]},
    "weir-road": {"highest_number":3,"last_heard":1,"figure_on_map":5,"attempts":[
      {"number":1,"finding":{"leak":{"place":10,"strength":81}}},
      {"number":2,"finding":"traffic"},
      {"number":3,"finding":{"leak":{"place":12,"strength":81}}}]},
    "tap-row": {"highest_number":4,"last_heard":2,"figure_on_map":30,"attempts":[
      {"number":1,"finding":{"leak":{"place":90,"strength":70}}},
      {"number":2,"finding":{"leak":{"place":40,"strength":60}}},
      {"number":3,"finding":"quiet"},
      {"number":4,"finding":{"leak":{"place":42,"strength":65}}}]},
    "forge-yard": {"highest_number":2,"last_heard":1,"figure_on_map":8,"attempts":[
      {"number":1,"finding":{"leak":{"place":20,"strength":55}}},
      {"number":2,"finding":"quiet"}]},
    "old-drain": {"highest_number":2,"last_heard":1,"figure_on_map":3,"attempts":[
      {"number":1,"finding":{"leak":{"place":75,"strength":64}}},
      {"number":2,"finding":{"leak":{"place":5,"strength":70}}}]},
    "ring-road": {"highest_number":3,"figure_on_map":300,"attempts":[
      {"number":1,"finding":"traffic"}, {"number":2}, {"number":3,"finding":"traffic"}]},
    "new-cut": {"attempts":[]},
    "school-road": {"highest_number":3,"last_heard":2,"figure_on_map":50,"attempts":[
      {"number":1,"finding":{"leak":{"place":33,"strength":45}}},
      {"number":2,"finding":"quiet"}, {"number":3,"finding":"quiet"}]},
    "farm-track": {"highest_number":1,"last_heard":1,"figure_on_map":10,"attempts":[
      {"number":1,"finding":"quiet"}]}
  }}
  `

// old-drain has gone, several rows have flipped, and ring-road has a new figure.
const thursdays_map = """
  tap-row,market,church,30,,,0,0
  weir-road,weir,mill,5,,,0,0
  mill-lane,church,mill,120,,,0,0
  forge-yard,market,forge,8,,,0,0
  ring-road,farm,quay,2,,,0,0
  new-cut,farm,school,1,,,0,0
  school-road,school,weir,50,,,0,0
  farm-track,forge,farm,10,,,0,0
  """

const mismatch = "a recording in wed/pipes/new-cut is damaged, so session 1 doesn't count\n"

// The two recordings of Wednesday's only session disagree about when it started.
fn with_wednesday(scene: fn()) {
  with_map(thursdays_map, () => {
    write_file("wed/plan.json", wednesdays_plan)
    plan = json.decode<Plan>(wednesdays_plan)
    new_cut = plan.pipes[6]
    write_recordings("wed", new_cut, End.all.map(end => {
      starts = plan.morning - 1h + 1s * Int(end)
      made_up.recording(new_cut, Session { pipe: new_cut.name, number: 1, starts }, end)
    }))

    scene()
  })
}

test "a night whose morning is past gets the same report from `run` as from `report`" {
  stdout = """
    Suspect, strongest first:
      mill-lane  strength 81  61% of the way from mill to church  sessions 1 and 2  heard 1 night ago
      weir-road  strength 81  11% of the way from weir to mill    sessions 1 and 3  heard 1 night ago

    Suspect but disputed, strongest first:
      tap-row  strength 62  41% of the way from church to market  sessions 2 and 4  2 sessions disagreed  heard 2 nights ago

    Unconfirmed, strongest first:
      old-drain   strength 70  5% of the way from market to quay    session 2  heard 1 night ago
      forge-yard  strength 55  20% of the way from forge to market  session 1  heard 1 night ago

    Unheard, most overdue first:
      ring-road  302 days overdue  2 sessions spoiled by traffic, 1 session unfinished
      new-cut    1 day overdue     1 session unfinished

    Clear:
      school-road  heard 2 nights ago
      farm-track   heard 1 night ago

    """

  with_wednesday(() => {
    expect run_command("report wed") == CommandResult { stdout, stderr: mismatch }
    expect run_command("run wed") == CommandResult { stdout, stderr: mismatch }
  })
}

test "the fourth night goes on from the third, and what's refused on the way writes nothing" {
  with_wednesday(() => {
    wednesday = files_in("wed")
    expect run_command("plan map.csv wed/next --after wed")
      == refusal("the new night's folder has to be outside wed")
    expect files_in("wed") == wednesday

    expect run_command("plan map.csv thu --after=wed --keep 2") == CommandResult {
      stdout: "Planned 8 pipes for 8 listeners.\n"
        + "Night 4: 3 suspect, 1 unconfirmed, 3 unheard, 1 clear.\n",
      stderr: mismatch + "pairs: unconfirmed pipe old-drain, from market to quay, is left behind\n",
    }

    thursday = files_in("thu")
    expect run_command("plan map.csv thu")
      == refusal(`"thu" isn't empty, and each night needs a folder of its own`)
    expect files_in("thu") == thursday

    expect output_of("report thu") == """
      Suspect, strongest first:
        weir-road  strength 81  11% of the way from weir to mill    sessions 1 and 3  heard 2 nights ago
        mill-lane  strength 81  38% of the way from church to mill  sessions 1 and 2  heard 2 nights ago

      Suspect but disputed, strongest first:
        tap-row  strength 62  59% of the way from market to church  sessions 2 and 4  2 sessions disagreed  heard 3 nights ago

      Unconfirmed, strongest first:
        forge-yard  strength 55  80% of the way from market to forge  session 1  heard 2 nights ago

      Unheard, most overdue first:
        ring-road    2 days overdue  2 sessions spoiled by traffic, 1 session unfinished
        new-cut      2 days overdue  1 session unfinished
        school-road  0 days overdue  no session was held

      Clear:
        farm-track  heard 2 nights ago

      """

    expect run_command("listen thu nobody") == refusal("no pipe on the map ends at nobody")
  })
}

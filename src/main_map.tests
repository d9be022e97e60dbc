// What main prints with --map.
import ./main { example_files, files_of, run_main }
import ./samples { zeros_change, zeros_figures }

const map_heading =
  "code,name,area,area_population_2010,area_population_2020,change,percent,suspect"

test "--map prints a row for each district of the later year" {
  done = run_main(example_files(), "--from 2010 --to 2020 --map 2020")
  expect done.code == 0
  expect done.output.lines() == [
    map_heading,
    "111,East Carrow,1,58600,66050,7450,12.7,",
    "115,Carrow Vale,1,58600,66050,7450,12.7,",
    "104,Dunmere,2,13900,12650,-1250,-9.0,",
    "101,Newhaven,3,10450,12750,2300,22.0,",
    "108,Hartwell,3,10450,12750,2300,22.0,",
    "107,Kingsmead,4,15100,14200,-900,-6.0,",
    "114,Moorside,5,11950,13400,1450,12.1,",
    "109,Ivy Cross,6,,2050,,,",
  ]
  expect done.messages.size == 1
  expect done.messages[0].starts_with("districts: 1 area lacks a figure")
}

test "the earlier year's map numbers its areas alike" {
  done = run_main(example_files(), "--from 2010 --to 2020 --map 2010")
  expect done.code == 0
  expect done.output.lines() == [
    map_heading,
    "103,Carrow,1,58600,66050,7450,12.7,",
    "105,Elmstead,1,58600,66050,7450,12.7,",
    "104,Dunmere,2,13900,12650,-1250,-9.0,",
    "106,Fenwick,2,13900,12650,-1250,-9.0,",
    "108,Hartwell,3,10450,12750,2300,22.0,",
    "107,Königsau,4,15100,14200,-900,-6.0,",
    "110,Northmoor,5,11950,13400,1450,12.1,",
    "109,Ivy Cross,6,,2050,,,",
  ]
  expect done.messages.size == 1
  expect done.messages[0].starts_with("districts: 1 area lacks a figure")
}

test "a map keeps its codes as text, and takes the years in either order" {
  figure_rows = """
    2010,9,Ash,10
    2010,10,"Old, Town",30
    2010,007,Birch,0
    2020,11,Ash,44
    2020,007,Birch,5
    """
  change_rows = ["2015,merger,9,Ash,11,Ash", `2015,merger,10,"Old, Town",11,Ash`]
  files = files_of([figure_rows], change_rows, measure: "homes")
  done = run_main(files, "--from 2020 --to 2010 --map 2010")
  expect done.code == 0 and done.messages.is_empty()
  expect done.output == """
    code,name,area,area_homes_2010,area_homes_2020,change,percent,suspect
    10,"Old, Town",1,40,44,4,10.0,
    9,Ash,1,40,44,4,10.0,
    007,Birch,2,0,5,5,,

    """
}

test "a map marks its suspect areas, and has the same warnings as the comparison" {
  files = files_of([zeros_figures], [zeros_change])
  compared = run_main(files, "--from 2010 --to 2020")
  expect compared.code == 0 and compared.messages.size == 2

  mapped = run_main(files, "--from 2010 --to 2020 --map 2010")
  expect mapped.code == 0 and mapped.messages == compared.messages
  expect mapped.rows().lines() == [
    "02,Birch,1,200,330,130,65.0,yes",
    "03,Cedar,2,300,310,10,3.3,",
    "01,Ash,3,100,,,,",
    "1,Ash,4,,,,,",
    "2,Birch,4,,,,,",
  ]
}

test "a map gives a code to just one area when a renaming isn't listed" {
  files = files_of(["2010,7,Ivy,1", "2020,7,Ivycross,2"])
  done = run_main(files, "--from 2010 --to 2020 --map 2020")
  expect done.code == 0 and done.rows().lines() == [",Ivy,1,1,,,,", "7,Ivycross,2,,2,,,"]
}

test "districts of one area that share a code all keep it on a map, but not in the CSV of areas" {
  (elm_year, oak_row) = each((2010, "Oak,1,3,,9,,,"), (2000, "Oak,,3,,9,,,"))
  files = files_of(
    ["{elm_year},1,Elm,5", "2010,2,Yew,6", "2020,2,Yew,7", "2020,3,Oak,9"],
    ["2015,merger,1,Elm,3,Oak", "2015,merger,1,Ash,3,Oak"],
  )
  expect run_main(files, "--from 2010 --to 2020").rows().lines() == ["Yew,2,2,6,7,1,16.7,", oak_row]
  expect run_main(files, "--from 2010 --to 2020 --map 2010").rows().lines()
    == ["2,Yew,1,6,7,1,16.7,", "1,Ash,2,,9,,,", "1,Elm,2,,9,,,"]
}

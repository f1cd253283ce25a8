import server/scenarios
import ./mornings { jam_news }
import ./scenes { bulletin, speed_rows, today, trouble, with_roads, write_memory }

test "a jam is new, gets worse and clears, once each" {
  expect jam_news("ss..|ssss|ssss|....|....") == "new 0-0|worse 0-0|continuing 0-0|cleared 0-0|"
}

test "it has to grow by two minutes and a quarter, but may take its time" {
  expect jam_news("ss..|sss.|ssss") == "new 0-0|continuing 0-0|worse 0-0"
  expect jam_news("SS...|SSss.|SSsss") == "new 0-0|continuing 0-0|worse 0-0"
}

test "an outage neither clears a jam nor makes it news again" {
  expect jam_news("SS|??|SS") == "new 0-0|unconfirmed 0-0|continuing 0-0"
  expect jam_news("SS|S?|SS") == "new 0-0|continuing 0-0|continuing 0-0"
  expect jam_news("SS|.?|..") == "new 0-0|unconfirmed 0-0|cleared 0-0"
  expect jam_news("S SS S|S ?? S|S SS S") == "new 0-2|continuing 0-2|continuing 0-2"
  expect jam_news("S S|S ?|. ?") == "new 0-1|continuing 0-0|unconfirmed 0-1"
}

test "jams that creep or merge are the same jams" {
  expect jam_news("S S .|. S S|. . .") == "new 0-1|continuing 1-2|cleared 1-2"
  expect jam_news("S .. S|S s. S") == "new 0-0, new 2-2|continuing 0-2"
}

test "jams that merge have to grow from their figures added up" with scenarios {
  roads_csv = """
    segment,road,from,to,metres,usual
    1,the M7 eastbound,Ashby,Birch Cross,1000,90
    2,the M7 eastbound,Birch Cross,Cedar Park,1000,90
    3,the M7 eastbound,Cedar Park,the airport,1000,90
    4,the M7 westbound,the airport,Cedar Park,1000,90
    5,the M7 westbound,Cedar Park,Birch Cross,1000,90
    6,the M7 westbound,Birch Cross,Ashby,1000,90
    """

  with_roads(roads_csv, () => {
    write_memory(jams: [1, 3, 4, 6].map(id => trouble(id, id, 300)))
    expect bulletin(today("08:20"), speed_rows("13 13 13 12 12 12", "08:19")).stdout.lines() == [
      "Delays have grown to 13 minutes on the M7 westbound between the airport and Ashby.",
      "Delays continue on the M7 eastbound between Ashby and the airport.",
    ]
  })
}

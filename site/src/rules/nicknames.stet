// Forms of one given name that no rule of spelling would connect. Each line is a group, and a name
// can be in several.
const groups: List<Text> = [
  "abdullah abdallah abdu",
  "alexander alex sasha sandy alejandro aleksandr oleksandr",
  "alexandra alex sasha sandra alejandra",
  "amy aimee",
  "andrew andy andres andrei andriy",
  "anthony tony antonio anton",
  "beatriz beatrice bea bia",
  "benjamin ben benny",
  "catherine katherine kathryn kate katie kathy katya ekaterina kateryna",
  "charles charlie carlos",
  "daniel dan danny dani",
  "david dave daoud dawud",
  "dolores lola",
  "edward ed eddie ted eduardo",
  "eleanor ellie nell nora",
  "elizabeth liz lizzie beth betty eliza",
  "francisco francis frank paco pancho",
  "guadalupe lupe lupita",
  "ian iain",
  "ibrahim abraham brahim abe",
  "james jim jimmy jamie",
  "jeff geoff",
  "jennifer jenny",
  "john jack johnny juan ivan joao",
  "joseph joe jose pepe josef yusuf youssef yousef",
  "lucia lucy lulu luci",
  "margaret maggie meg peggy margarita",
  "maria mary mariam maryam miriam masha",
  "michael mike mick miguel mikhail misha",
  "muhammad mohammed mohamed mohammad mehmet mo",
  "nicholas nick nico nikolai mykola",
  "oluwaseun seun",
  "patricia pat patty trish",
  "richard rick dick ricardo",
  "robert bob rob bobby roberto",
  "samuel sam sammy",
  "sean shaun",
  "stephen steve",
  "susan sue susie susana",
  "theodore theo ted teddy",
  "thomas tom tommy tomas tomasz",
  "william bill will billy liam guillermo",
]

const groups_by_name: Map<Text, List<Int>> = index_groups()

fn index_groups() -> Map<Text, List<Int>> {
  var index = Map<Text, List<Int>>()
  for number, group in groups {
    for name in group.words() { index.get_or_insert(name, []).push(number) }
  }

  index
}

// The name has to be in lower case, with no accents.
pub fn groups_of(name: Str) -> List<Int> { groups_by_name.get(name) else [] }

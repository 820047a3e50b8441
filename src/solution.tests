import ./samples { chased }

test "merged rows appear once, and each unknown has one label everywhere" {
  mapping = """
    source s(id, room)
    target item(id, room, owner) key(id) target owner(id)
    rule copy: s(i, r) -> exists o: item(i, r, o), owner(o)
    """
  instance = chased(mapping, ["id,room\n1,\n?1,\n1,\"a,b\""])
  solution = Solution.of(instance)
  expect solution.table_csv(1) == "id,room,owner\n1,\"a,b\",?1\n??1,?2,?3\n"
  expect solution.table_csv(2) == "id\n?1\n?3\n"
  expect solution.unknowns_csv() == """
    placeholder,table,row,column,origin
    ?1,item,2,owner,rule copy
    ?1,owner,2,id,rule copy
    ?2,item,3,room,empty cell at s.csv:3
    ?3,item,3,owner,rule copy
    ?3,owner,3,id,rule copy

    """
}

test escape {
  "?12"  => "??12"
  "??12" => "???12"
  "?"    => "?"
  "12"   => "12"
  "?1a"  => "?1a"
  "1?1"  => "1?1"
}

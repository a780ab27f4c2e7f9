// The command's tests of `import`.
import server/scenarios { CommandResult, run_command, write_file }
import ./main { failure, with_tool }

const saved_text: [u8] = embed "../example/saved.txt"

test "a saved model is imported, ready for export" with scenarios {
  imported = """
    feature age
    feature balance
    feature unused
    base 0

    tree  # 1
      split age <= 30.500000000000004 missing right  # full 0x403e800000000001
        split balance <= 1.0000000180025095e-35 missing left  # full 0x38aa95a5c0000000
          leaf 0.5  # full 0x3fe0000000000000
          leaf 2  # full 0x4000000000000000
        split balance <= -1.0000000180025095e-35 missing right  # full 0xb8aa95a5c0000000
          leaf -0.25  # full 0xbfd0000000000000
          leaf 0.1  # full 0x3fb999999999999a

    tree  # 2
      split age <= 1.7976931348623157e+308 missing right  # full 0x7fefffffffffffff
        split age <= -3 missing left  # full 0xc008000000000000
          leaf 1  # full 0x3ff0000000000000
          leaf 0.125  # full 0x3fc0000000000000
        leaf -1  # full 0xbff0000000000000

    tree  # 3
      leaf 0.75  # full 0x3fe8000000000000

    """
  with_tool(() => {
    write_file("saved", saved_text)
    expect run_command("import saved") == CommandResult { stdout: imported }
    write_file("model", imported)
    write_file("csv", "age,balance,unused\n30,0,\nNA,,\n31,-1,\n")
    expect run_command("export model csv out").stdout.contains("samples: 3, none changed sides\n")
  })
}

test "a saved model's line ends, spaces and order of keys don't matter" with scenarios {
  saved = """
    \u{feff}feature_names=x y
    num_class=1
    objective=binary sigmoid:1

    Tree=0
    num_leaves=1
    leaf_value=-0

    Tree=01
    leaf_value= 1  2\u{20}
    right_child=-1
    left_child=-2
    decision_type=0
    threshold=-0.5
    split_feature=1
    num_leaves=2
    end of trees
    Tree=7

    """
  imported = """
    feature x
    feature y
    base 0

    tree  # 1
      leaf -0  # full 0x8000000000000000

    tree  # 2
      split y <= -0.5 missing right  # full 0xbfe0000000000000
        leaf 2  # full 0x4000000000000000
        leaf 1  # full 0x3ff0000000000000

    """
  with_tool(() => {
    write_file("saved", saved.replace("\n", "\r\n"))
    expect run_command("import saved") == CommandResult { stdout: imported }
  })
}

// A tree of two splits, on the features a and b, below the line `start`.
fn saved_tree(start: Str, decisions: Str = "2 2", lefts: Str = "-1 -2") -> Text {
  """
    {start}
    num_leaves=3
    split_feature=0 1
    threshold=1.5 0
    decision_type={decisions}
    left_child={lefts}
    right_child=1 -3
    leaf_value=1 2 3


    """
}

const names = "feature_names=a b\n\n"

test "a saved model that's refused prints only why" with scenarios {
  with_tool(() => {
    write_file("category", names + saved_tree("Tree=0", decisions: "2 1") + "end of trees\n")
    write_file("circle", names + saved_tree("Tree=0", lefts: "-1 0") + "end of trees\n")
    write_file("short", names + saved_tree("Tree=0"))
    expect run_command("import category")
      == failure(1, "category: tree 1: 'decision_type' needs 0, 2, 8 or 10 as entry 2")
    expect run_command("import circle")
      == failure(1, "circle: tree 1: left_child and right_child reach split 0 more than once")
    expect run_command("import short") == failure(1, "short: 'end of trees' is absent")
    expect run_command("import x") == failure(2, "\"x\": no such file or folder")
  })
}

test "a saved model that has lost a tree is refused, and the line is named" with scenarios {
  (first, second, line) =
    each((" Tree=0", "Tree=1", "Tree=0"), ("", "Tree=1", "Tree=0"), ("Tree=0", "Tree=2", "Tree=1"))
  with_tool(() => {
    write_file("saved.txt", "{names}{saved_tree(first)}{saved_tree(second)}end of trees\n")
    expect run_command("import saved.txt")
      == failure(1, "saved.txt: '{line}' has to be the next line that begins with 'Tree='")
  })
}

test "a classifier's classes aren't added together" with scenarios {
  start = "num_class=3\nobjective=multiclass num_class:3\n{names}"
  trees = saved_tree("Tree=0") + saved_tree("Tree=1") + saved_tree("Tree=2")
  with_tool(() => {
    write_file("saved.txt", "{start}{trees}end of trees\n")
    expect run_command("import saved.txt")
      == failure(1, "saved.txt: 'num_class' marks a kind of model that can't be represented")
  })
}

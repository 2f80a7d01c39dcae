# The Giliran language

```
# A comment runs to the end of the line.
fn total(n) {
  let sum = 0
  for i in 0..n { sum = sum + i }
  return sum
}

let task = start(total, 100)
while run(task, 200, 50) == "needs steps" {
  print("paused with", variables(task))
}
print("the answer is", answer(task))
```

## Values

| Kind | Written as | Operators |
|-|-|-|
| number | `42`, `10_000` | `+ - * / %`, `< <= > >=` |
| text | `"halo"`, with `\n`, `\"` and `\\` | `+`, `< <= > >=`, `word[0]` |
| list | `[1, "a", []]` | `+`, `items[0]` |
| truth value | `true`, `false` | `not`, `and`, `or` |
| nothing | `nothing` | |
| function | its name | `f(1, 2)` |
| task | comes from `start` | |

`==` and `!=` compare any two values. Numbers are whole and have 64 bits, and a result that doesn't fit is a mistake. Division rounds down. Positions count from 0.

Every variable has its own value. Changing a list never changes another variable, or the caller's argument.

| Builtin | Meaning |
|-|-|
| `print(a, b, ...)` | Prints a line, with spaces between the values |
| `len(x)` | The number of items in a list, or characters in a text |
| `text(x)` | The text that `print` would show |
| `random(n)` | A number from 0 to n - 1, where n is from 1 to 1,000,000. So `random(6) + 1` rolls a die |

A program's own function comes before a builtin of the same name. So does a variable or a parameter, while it holds a function, and that call costs what any other does. While it holds anything else, the builtin is called, so `random = random(6)` works. A wrong number of arguments is then a mistake at that call, and not a syntax error. No variable comes before `push` or `pop`.

### Random numbers

The numbers are fixed, so that a lesson can be repeated. Each program has its own sequence, whose current value x starts as the lesson's seed. A call of `random(n)` replaces x by `x * 48271 % 2147483647`, and then gives `x % n`. It takes one step, and the sequence takes no cells. A call that's a mistake draws nothing.

A task shares the sequence of the program that started it, so two players don't roll alike. Discarding a task doesn't undo its draws. So what a task rolls depends on the turns that its own program gives it, but never on the turns that the whole program gets.

## Statements

A statement ends with its line, or with `;`. A line goes on inside `( )` and `[ ]`.

| Statement | Meaning |
|-|-|
| `let x = 1` | Makes a variable, which lasts until the closing brace |
| `x = 2`, `grid[y][x] = 2` | Changes a variable, or an item in it |
| `push(items, 3)`, `pop(items)` | Adds an item at the end of a variable's list, or removes the last. Neither gives a value |
| `if a { } else if b { } else { }` | A condition has to be `true` or `false` |
| `while a { }` | Loops may use `break` and `continue` |
| `for i in 0..10 { }` | Counts from 0 to 9 |
| `for x in items { }` | Goes through a list or a text, as it was when the loop began |
| `fn f(a, b) { }` | Defines a function, anywhere outside braces. It sees only its own variables |
| `return x` | Leaves a function. Outside one, it ends the program with an answer |

A mistake, such as dividing by zero, ends only the task that made it.

## Tasks

The program that starts a task is its *owner*, and nobody else can use the task.

| Builtin | Meaning |
|-|-|
| `start(f, a, b, ...)` | Makes a task that will call `f(a, b, ...)`. It doesn't run yet |
| `run(task, steps, cells)` | Runs or resumes it for up to that many *more* steps, holding up to that many cells *in all*. Gives its status |
| `status(task)` | `"done"`, `"failed"`, `"needs steps"` or `"needs memory"`. In the last two cases it can be run again |
| `answer(task)` | What it returned. It has to be done |
| `problem(task)` | Why it failed, or `nothing` |
| `line(task)` | The line where it's paused or failed, or `nothing` |
| `variables(task)` | A `[name, value]` pair for each variable of the call that it's paused in |
| `steps(task)`, `memory(task)` | The steps that it has spent and the cells that it holds, with its descendants' |
| `discard(task)` | Gets rid of it and frees its storage |
| `my_steps()` | The steps that the caller has spent, with its descendants' |
| `name(pupil)`, `output(pupil)` | For a policy: a pupil's name, and all that they have printed |

A task can hold a large value in one cell, as an argument, but the list from `variables` holds it in full. So that an owner can afford to look, that list takes at most ten times `memory(task)`, and 1,000 cells more. A value or a name that there's no room for is shown as `"<large>"`.

What a task prints goes into the output of the pupil or teacher whose program started it. When a task ends, the tasks that it started are discarded.

### Allowances

Whatever a task uses counts against its owner too, and so on up to the lesson. You may offer a child more than you have, but then it's you who runs out. You're paused with the child still inside your `run`, and when your own owner resumes you, the child carries on with the rest of what you gave it.

If several allowances run out together, the owner of the outermost gets control. For storage, the one that runs out is the one with the least room left.

A program can't tell that it has been paused, so its output and its steps are the same however it's sliced. That is why there's no way to ask how many steps you have left.

### What costs steps

Each operation is a step: fetching a value, applying an operator, storing, calling, jumping or returning. So `return 1 + 2` takes four. Larger jobs cost more, and can be paid for over several turns.

| Job | Extra steps |
|-|-|
| Printing, comparing, `text`, `output`, and joining, measuring or indexing texts | 1 for every 4 cells |
| Joining lists | 1 for each item of the second |
| `start` | 8 |
| `run` | 1 for each descendant that was paused along with the task |
| `variables` | 4 for each value that the paused call holds |

Calling `output` on a task that isn't a pupil's is a mistake, and takes no extra steps.

### What takes storage

| Thing | Cells |
|-|-|
| A number, truth value, function, `nothing` or the handle of a task | 1 |
| A text | 2, and 1 for every 8 bytes |
| A list | 2, and its items' cells |
| A call in progress | 1, and its variables' cells |
| A task | 32, and its calls or its answer |
| A printed line | 1 for every 8 bytes, until the lesson ends |

A value counts in full in each variable and list that holds it, and in a `for` loop that's going through it. Reading a variable, or passing it to a function that doesn't change it, takes just one cell.

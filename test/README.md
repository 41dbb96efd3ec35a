# Tests
`stet test` checks the answers, and `stet test --scripts` also runs the large inputs.

| Where | What's there |
|-|-|
| The .stet files in this folder | Scripts, which run large inputs and check their answers, time and memory. Stet only finds a script that's directly in test/ |
| unit/ | Tests of the public calls, in a file for each subject |
| rings/ | Rings that a user might bring, for any test to import |
| support/ | Helpers and checkers. A script can only import those that end in .stet |

A module's own tests, which can see its private names, are beside it, as sturm.tests is beside sturm.stet.

Keep the checkers and slow models apart from the code that they check, however alike the two look. Otherwise one slip would change both.

# Where a test goes

`stet test` runs every .tests file, and `stet test --scripts` runs the scripts too.

| Place | What belongs there |
|-|-|
| x.tests, beside x.stet | Tests of that one module, which can see its private names. tiletex.tests has the public calls on maps without levels. |
| test/levels/ | Tests of the public calls on maps with levels. They see only what an importer does. |
| test/ itself | Scripts, for what only a built program shows: the largest maps, memory, the number of cores and an importer's release. Stet runs each .sh file here, and each .stet file that has a `main`. |
| test/support/ | What tests and scripts share or call on. Nothing here is run by itself. |

The models, such as support/model.stet and the `plain_` functions in the tests, repeat the package's rules on purpose. Keep each apart from the code that it checks, or one slip would change both.

To run one script, start it from the top folder, as in `sh test/memory.sh` or `stet run test/strips.stet`.

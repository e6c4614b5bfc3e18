Tea room: 4-mat floor
Old layout                   New layout
┌───────────┬─────┬─────┐    ┌───────────┬─────┬─────┐
│    A1     │ h1  │░░░░░│    │    A1     │     │░░░░░│
├─────┬─────┼─────┤░░░░░│    ├─────┬─────┤ A2  │░░░░░│
│ h2  │▓▓▓▓▓│ h3  │░░░░░│    │     │▓▓▓▓▓│     │░░░░░│
├─────┴─────┼─────┼─────┘    │ A3  ├─────┴─────┼─────┘
│    A2     │ new │          │     │    A4     │
└───────────┴─────┘          └─────┴───────────┘

Pine: 11-mat floor
Old layout (not valid)                   New layout
┌───────────┬───────────┬───────────┐    ┌───────────┬─────┬───────────┬─────┐
│░░░░░░░░░░░│    A3     │    A4     │    │░░░░░░░░░░░│     │    A6     │ h1  │
├───────────┼─────┬─────┴─────┬─────┤    ├───────────┤ A5  ├─────┬─────┴─────┤
│    A5     │ new │    A6     │ new │    │    A7     │     │     │    B1     │
├─────┬─────X─────┴─────┬─────┴─────┤    ├─────┬─────┴─────┤ A8  ├─────┬─────┤
│ new │ new │    A7     │    A8     │    │     │    B3     │     │     │     │
├─────X─────┴─────┬─────┴─────┬─────┤    │ B2  ├─────┬─────┴─────┤ B4  │ B5  │
│ new │    B1     │    B2     │ new │    │     │ h2  │    B6     │     │     │
└─────┴───────────┴───────────┴─────┘    └─────┴─────┴───────────┴─────┴─────┘

Hearth hall: 15-mat floor
Old layout                                     New layout
┌───────────┬───────────┬───────────┐          ┌───────────┬─────┬───────────┬─────┐
│    B3     │    B4     │    B5     │          │    new    │     │    new    │     │
├─────┬─────┴─────┬─────┴─────┬─────┤          ├───────────┤ new ├───────────┤ new │
│ new │    B6     │    new    │ new │          │    new    │     │    new    │     │
├─────┴─────┬─────┴─────┬─────┴─────┤          ├───────────┼─────┴─────┬─────┴─────┤
│    new    │▓▓▓▓▓▓▓▓▓▓▓│    new    │          │    new    │▓▓▓▓▓▓▓▓▓▓▓│    new    │
├───────────┼───────────┼───────────┼─────┐    ├───────────┼─────┬─────┴─────┬─────┼─────┐
│    new    │    new    │    new    │ new │    │    new    │     │    new    │     │ h3  │
├─────┬─────┴─────┬─────┴─────┬─────┴─────┤    ├───────────┤ new ├───────────┤ new ├─────┤
│ new │    new    │    new    │    new    │    │    new    │     │    new    │     │ new │
└─────┴───────────┴───────────┴───────────┘    └───────────┴─────┴───────────┴─────┴─────┘

▓ hearth   ░ alcove   X four corners meet   new: a mat to buy

                  Old layout  New layout
Full mats reused          14          14
Half mats reused           3           3
Full mats to buy           9          14
Half mats to buy          11           1
Cost                ¥196,000    ¥176,000

The old layout isn't valid, so it can't be laid.
The new layout saves ¥20,000.
No valid layout that respects the alcoves is cheaper.

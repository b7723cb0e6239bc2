use std::process::Command;

#[test]
fn the_readmes_session_prints_what_it_says() {
    let output = Command::new(env!("CARGO_BIN_EXE_debugger"))
        .args("break:9:1 continue over out over into out continue".split(' '))
        .output()
        .unwrap();
    assert!(output.status.success());
    assert_eq!(
        String::from_utf8(output.stdout).unwrap(),
        "\
continue  thread 1 hit a breakpoint at compound:9  rest = compound(years - 1)
over      thread 1 stepped at compound:10  rest + rest / 20
out       thread 1 stepped at payout:2  balance = compound(years)
over      thread 1 stepped at payout:3  fee = one_percent(balance)
into      thread 1 stepped at one_percent:13  amount / 100
out       thread 1 stepped at payout:4  balance - fee
continue  the program ended with {1: 1091, 2: 1262}
"
    );
}

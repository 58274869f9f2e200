//! Runs the built command.
use std::process::{Command, Output};

fn check(table: &str, brief: &str) -> Output {
    let demo = concat!(env!("CARGO_MANIFEST_DIR"), "/../../demo");
    Command::new(env!("CARGO_BIN_EXE_check-brief"))
        .current_dir(demo)
        .args([table, brief])
        .output()
        .unwrap()
}

#[test]
fn the_demo_prints_its_warnings_and_index() {
    let output = check("reporters.txt", "brief.txt");
    assert_eq!(
        String::from_utf8(output.stdout).unwrap(),
        include_str!("../../../demo/expected.txt")
    );
    assert_eq!(output.status.code(), Some(1));
}

#[test]
fn a_brief_that_cant_be_read_is_named() {
    let output = check("reporters.txt", "missing.txt");
    assert!(String::from_utf8(output.stderr)
        .unwrap()
        .starts_with("check-brief: missing.txt: "));
    assert_eq!(output.status.code(), Some(2));
}

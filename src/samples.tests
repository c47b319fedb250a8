// Files that an earlier build really wrote. saved/ records the types in them, but not the frames,
// seals and names around those.
import codec
import server/scenarios { write_file }
import ./helpers { expect_exact_copy, header, output_of, with_source }

with scenarios

fn write_hex(path: Str, lines: [Str]) {
  write_file(path, codec.from_hex(lines.join("")) else panic("a sample is in hex"))
}

test "a source and a copy from an earlier build still read, and carry on" {
  with_source(() => {
    write_hex("live/head", ["8387ab02c745dd1fddf42e6c0a3e531218a4056cd5e9f262c8f1d4"])
    write_hex("live/log", [
      "220000000000000081abed61c29cf00183df3053a2a4cd4852c3b66e7467656e43494355457265616479e732",
      "c078376eaabd1c0000000000000081abed61c29cf00283df3053a2a4cd436265644477617264436e65776750",
      "4615fbfa9a09070000000000000081abed61c04760478d58fef343bbd7070000000000000081abed61c07760",
      "61598d9b41896ad3080000000000000081abed61c1882302ddf42e6c0a3e5312",
    ])
    write_hex("copy/segments/00000001.seg", [
      "849d003845c0ab81f718401fbe8e512e851a255183610ab815abed8387ab02c745dd1f61598d9b41896ad318",
      "8c048387ab02c745dd1f478d58fef343bbd718750361c07760c1d16a82af990ef6640183df3053a2a4cd4852",
      "c3b66e7467656e434943554572656164790283df3053a2a4cd436265644477617264436e657746302e2e656e",
      "64e3d102f0fe4687a7",
    ])
    write_hex("copy/segments/00000002.seg", [
      "849d003845c0ab81f7e01fbe8e512e851a255183610ab815abed8387ab02c745dd1fddf42e6c0a3e531218a4",
      "058387ab02c745dd1f61598d9b41896ad3188c0461c1882302c0f7fc993bb025efd47ff6",
    ])

    expect output_of("dump live") == "{header}1,Röntgen,ICU,ready\n"
    expect output_of("status copy") == "ready at position 5, with 1 row\n"
    if each(false, true) {
      expect output_of("compact copy") == "ready at position 5, with 1 row\ncompacted 2 segments\n"
    }

    _ = output_of("put live 3 pump ICU ready")
    expect output_of("capture live copy") == "ready at position 6, with 2 rows\n"
    expect_exact_copy()
  })
}

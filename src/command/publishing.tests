// The lines of --publish, and how a run can rewrite the past.
import server/scenarios
import ./helpers { expect_listing, expect_output, with_tool, write_sheet }

// Each of README.md's three ways to rewrite the past has this sale.
const february_sale = "2027-02-11,2027-02-20,lamp,br,20"

fn write_february_shop(rates: [Text]) {
  write_sheet(:rates, rates)
  write_sheet(:prices, ["2027-01-30,lamp,br,100"])
  write_sheet(:promotions, [february_sale])
}

fn expect_february_sale(price_and_was: Str, options: Str = "") {
  expect_output(
    "--data shop --publish --on 2027-02-12 {options}",
    "date,item,country,currency,price,was\n2027-02-11,lamp,br,BRL,{price_and_was}",
  )
}

test "the made-up year's changes can be published" with scenarios {
  expect_listing(
    "--item headphones --country br --publish",
    """
      date,item,country,currency,price,was
      2027-03-01,headphones,br,BRL,802.90,
      2027-04-05,headphones,br,BRL,841.90,
      2027-05-21,headphones,br,BRL,874.90,
      2027-06-05,headphones,br,BRL,828.90,
      2027-07-09,headphones,br,BRL,785.90,
      2027-08-08,headphones,br,BRL,823.90,
      2027-09-26,headphones,br,BRL,778.90,
      2027-11-05,headphones,br,BRL,823.90,
      2027-11-15,headphones,br,BRL,658.90,778.90
      2027-11-26,headphones,br,BRL,614.90,778.90
      2027-12-01,headphones,br,BRL,768.90,
      2027-12-10,headphones,br,BRL,844.90,
      """,
  )
}

test "a day's price list has each item's latest line" with scenarios {
  expect_listing(
    "--item headphones --country br --publish --on 2027-11-25",
    """
      date,item,country,currency,price,was
      2027-11-15,headphones,br,BRL,658.90,778.90
      """,
  )
}

test "the owner's own files are published, in full or for one day" with scenarios {
  with_tool(() => {
    write_sheet(:rates, [
      "2028-02-25,EUR,0.92", "2028-02-25,CHF,0.88", "2028-02-25,JPY,150", "2028-02-25,BRL,5.4",
      "2028-02-25,KWD,0.307", "2028-03-06,EUR,0.93", "2028-03-06,CHF,0.87", "2028-03-06,JPY,151.25",
      "2028-03-06,BRL,5.5", "2028-03-06,KWD,0.3071",
    ])
    write_sheet(:prices, [
      "2028-03-05,mug,*,14", "2028-02-26,mug,jp,15", "2028-02-26,mug,*,12.5",
      "2028-02-26,TV_55,jp,1299.99", "2028-04-01,sofa,de,800",
    ])
    write_sheet(:promotions, [
      "2028-02-29,2028-02-29,mug,jp,30", "2028-02-28,2028-03-01,*,jp,10",
      "2028-03-02,2028-03-02,TV_55,*,15", "2028-02-20,2028-02-27,mug,kw,20",
    ])
    expect_output(
      "--data shop --publish",
      """
        date,item,country,currency,price,was
        2028-02-26,mug,de,EUR,11.49,
        2028-02-26,mug,fi,EUR,11.50,
        2028-02-26,mug,ch,CHF,10.90,
        2028-02-26,TV_55,jp,JPY,194980,
        2028-02-26,mug,jp,JPY,2280,
        2028-02-26,mug,br,BRL,67.90,
        2028-02-26,mug,kw,KWD,2.950,
        2028-02-28,TV_55,jp,JPY,175480,194980
        2028-02-28,mug,jp,JPY,1980,2280
        2028-02-28,mug,kw,KWD,3.750,
        2028-02-29,mug,jp,JPY,1580,2280
        2028-03-01,mug,jp,JPY,1980,2280
        2028-03-02,TV_55,jp,JPY,165680,194980
        2028-03-02,mug,jp,JPY,2280,
        2028-03-03,TV_55,jp,JPY,194980,
        2028-03-05,mug,de,EUR,12.99,
        2028-03-05,mug,fi,EUR,12.90,
        2028-03-05,mug,ch,CHF,12.50,
        2028-03-05,mug,jp,JPY,2080,
        2028-03-05,mug,br,BRL,75.90,
        2028-03-05,mug,kw,KWD,4.250,
        """,
    )
    expect_output(
      "--data shop --on 2028-02-29 --publish",
      """
        date,item,country,currency,price,was
        2028-02-26,mug,de,EUR,11.49,
        2028-02-26,mug,fi,EUR,11.50,
        2028-02-26,mug,ch,CHF,10.90,
        2028-02-26,mug,br,BRL,67.90,
        2028-02-28,TV_55,jp,JPY,175480,194980
        2028-02-28,mug,kw,KWD,3.750,
        2028-02-29,mug,jp,JPY,1580,2280
        """,
    )
  })
}

test "deleting a finished promotion rewrites the past" with scenarios {
  with_tool(() => {
    write_february_shop(["2027-01-30,BRL,5", "2027-02-09,BRL,5"])
    write_sheet(:promotions, ["2027-02-01,2027-02-03,lamp,br,30", february_sale])
    expect_february_sale("399.90,")
    write_sheet(:promotions, [february_sale])
    expect_february_sale("399.90,499.90")
  })
}

test "adding a late rate rewrites the past" with scenarios {
  rates: List<Text> = ["2027-01-30,BRL,5", "2027-02-09,BRL,5"]
  with_tool(() => {
    write_february_shop(rates)
    expect_february_sale("399.90,499.90", "--jump 10")
    write_sheet(:rates, rates + ["2027-02-10,BRL,4.4"])
    expect_february_sale("351.90,439.90", "--jump 10")
  })
}

test "turning on jumps rewrites the past" with scenarios {
  with_tool(() => {
    write_february_shop(["2027-01-30,BRL,5.9", "2027-02-09,BRL,5"])
    expect_february_sale("471.90,589.90")
    expect_february_sale("399.90,499.90", "--jump 10")
  })
}

import ./chroma { Chroma }
import ./ratio { Ratio }
import ./source { Source }

const hd = Source(Frame(1920, 1080))

fn written(fit: Fit?) -> Text { Filter.of(fit else panic("expected a size")).text() }

test "a filter scales only if the picture's size changes" {
  expect written(Fit.scaled(hd, hd.frame, hd.pixel)) == "setsar=1/1"
  expect written(Fit.scaled(hd, Frame(1280, 720), hd.pixel)) == "scale=1280:720,setsar=1/1"
}

test "a crop comes before scaling" {
  source = Source { ..hd, protected: Area { left: 10, size: Frame(100, 100) } }
  expect written(Fit.cropped(source, Frame(1440, 1080), hd.pixel))
    == "crop=1440:1080:10:0,setsar=1/1"
  expect written(Fit.cropped(source, Frame(640, 480), hd.pixel))
    == "crop=1440:1080:10:0,scale=640:480,setsar=1/1"
}

fn cropped(whole: Frame, chroma: Chroma, frame: Frame) -> Text {
  source = Source { ..Source(whole), protected: whole.center(Frame(1, 1)), chroma }
  written(Fit.cropped(source, frame, source.pixel))
}

test "a crop has :exact=1 just if a side that it keeps isn't whole steps" {
  (chroma, odd_width_mark, odd_height_mark) = each(
    (Chroma.yuv420, ":exact=1", ":exact=1"),
    (Chroma.yuv422, ":exact=1", ""),
    (Chroma.yuv444, "", ""),
  )
  (frame, rest) = (Frame(100, 100), "scale=100:100,setsar=1/1")
  expect cropped(Frame(208, 200), chroma, frame) == "crop=200:200:4:0,{rest}"
  expect cropped(Frame(201, 208), chroma, Frame(201, 200))
    == "crop=201:200:0:4{odd_width_mark},setsar=1/1"
  expect cropped(Frame(208, 201), chroma, Frame(200, 201))
    == "crop=200:201:4:0{odd_height_mark},setsar=1/1"
}

test "bars come after scaling" {
  expect written(Fit.padded(hd, Frame(1920, 1088), hd.pixel)) == "pad=1920:1088:0:4,setsar=1/1"
  expect written(Fit.padded(hd, Frame(864, 480), hd.pixel))
    == "scale=853:480,pad=864:480:5:0,setsar=1/1"
}

fn with_pixel(pixel: PixelShape) -> Text {
  written(Fit.scaled(Source(hd.frame, pixel), hd.frame, pixel))
}

test "a pixel with either term over 100 is kept from being rounded" {
  expect with_pixel(Ratio(100, 99)) == "setsar=100/99"
  expect with_pixel(Ratio(99, 100)) == "setsar=99/100"
  expect with_pixel(Ratio(101, 100)) == "setsar=101/100:max=65535"
  expect with_pixel(Ratio(100, 101)) == "setsar=100/101:max=65535"
}

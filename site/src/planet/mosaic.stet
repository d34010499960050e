// Cuts an oval into convex cells of much the same size, each of which becomes a fragment.
import math { pi, tau }
import random { Rng }
import ./plane { Point, uniform }

// The oval covers a quarter of a globe whose radius is 1.
const half_width = 1.12
const half_height = 0.9
const oval_corners = 16

// `neighbor` is the cell across the edge that starts at this corner, or none for the open sea.
pub data Corner { at: Point, neighbor: Size? }

// `width` is that of a square as large as an average cell, and sets the scale of what's put on it.
pub data Cell { center: Point, corners: List<Corner>, width: F64 }
pub data Edge { first: Size, second: Size, from: Point, to: Point }

pub fn Edge.length(self) -> F64 { (@to - @from).length() }
pub fn Edge.middle(self) -> Point { @from.toward(@to, 0.5) }

// These are Voronoi cells, evened out by moving each site to the middle of its cell a few times.
pub fn cells(edit rng: Rng, count: Size) -> List<Cell> {
  var sites = List.filled_by(
    count,
    _ => Point.heading(uniform(edit rng, 0.0, tau)) * (rng.float().sqrt() * 0.8),
  )
  for _ in 0..5 {
    sites = List.filled_by(count, i => centroid(nearest_to(sites, i)))
  }

  width = (pi * half_width * half_height / F64(count)).sqrt()
  List.filled_by(count, i => {
    corners = nearest_to(sites, i)
    Cell { center: centroid(corners), corners, width }
  })
}

// Each edge that two cells share, listed once.
pub fn shared_edges(all: [Cell]) -> List<Edge> {
  var edges = List<Edge>()
  for first, cell in all {
    for i, corner in cell.corners {
      if corner.neighbor is some(second) and first < second {
        edges.push(Edge { first, second, from: corner.at, to: after(cell.corners, i) })
      }
    }
  }

  edges
}

// The cell's border, with extra corners along its edges. Two cells get the same ones where they
// meet.
pub fn Cell.border(self, step: F64) -> List<Corner> {
  var border = List<Corner>()
  for i, corner in @corners {
    for at in plane.steps(corner.at, after(@corners, i), step) {
      border.push(Corner { ..corner, at })
    }
  }

  border
}

fn after(corners: [Corner], i: Size) -> Point { corners[(i + 1) % corners.size].at }

// The part of the oval that's nearer to one site than to any other.
fn nearest_to(sites: [Point], own: Size) -> List<Corner> {
  var corners = List.filled_by(oval_corners, i => {
    heading = Point.heading(tau * F64(i) / F64(oval_corners))
    Corner { at: Point { x: heading.x * half_width, y: heading.y * half_height }, neighbor: none }
  })

  for other, site in sites {
    if other != own { corners = cut(corners, sites[own], site, other) }
  }

  corners
}

// Cuts off whatever is nearer to `theirs` than to `ours`, and labels the new edge with `neighbor`.
fn cut(corners: [Corner], ours: Point, theirs: Point, neighbor: Size) -> List<Corner> {
  (halfway, outward) = (ours.toward(theirs, 0.5), theirs - ours)
  var kept = List<Corner>()
  for i, corner in corners {
    next = after(corners, i)
    (here, there) = ((corner.at - halfway).dot(outward), (next - halfway).dot(outward))
    if here <= 0.0 { kept.push(corner) }
    if (here <= 0.0) != (there <= 0.0) {
      at = corner.at.toward(next, here / (here - there))
      kept.push(if here <= 0.0 { Corner { at, neighbor } } else { Corner { ..corner, at } })
    }
  }

  kept
}

fn centroid(corners: [Corner]) -> Point {
  var weighted = Point {}, total = 0.0
  for i, corner in corners {
    next = after(corners, i)
    area = corner.at.turned_left().dot(next)
    weighted += (corner.at + next) * area
    total += area
  }

  weighted / (3.0 * total)
}

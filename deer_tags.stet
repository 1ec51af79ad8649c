// Shares an association's deer tags among its woodland owners. This is all that another project
// can use. Start from `Book`, as examples/demo.stet does.

pub module

import ./src/allocation
import ./src/book
import ./src/groups
import ./src/land
import ./src/ledger
import ./src/pool
import ./src/shares

pub type Book = book.Book

// What goes into a book.
pub type Award = ledger.Award
pub type Season = allocation.Season
pub type Quota = pool.Quota
pub type Land = land.Land
pub type Holding = land.Holding
pub type Border = land.Border
pub type Report = allocation.Report
pub type TagId = allocation.TagId

// What comes out.
pub type Allocation = allocation.Allocation
pub type Terms = allocation.Terms
pub type Grouping = groups.Grouping
pub type Group = groups.Group
pub type Pool = pool.Pool
pub type Share = shares.Share
pub type Seat = shares.Seat
pub type Tag = pool.Tag
pub type Balance = book.Balance
pub type Total = book.Total
pub type GroupTotal = allocation.GroupTotal

// Names and numbers.
pub type Name = land.Name
pub type Class = ledger.Class
pub type Year = ledger.Year
pub type Hectares = land.Hectares
pub type Area = land.Area
pub type Percent = shares.Percent
pub type Weight = shares.Weight
pub type TagCount = ledger.TagCount
pub type Credit = ledger.Credit
pub type Earned = ledger.Earned

// Why a call is refused.
pub type BookError = book.BookError
pub type LandError = land.LandError
pub type RepeatedQuota = allocation.RepeatedQuota
pub type QuotaTooLarge = allocation.QuotaTooLarge
pub type ReportError = allocation.ReportError
pub type HistoryTooLarge = ledger.HistoryTooLarge

From ann@example.com Thu Mar 14 10:00:00 2019
From: Ann Lee <ann@example.com>
To: Maya Ortiz <maya@example.com>
Date: Thu, 14 Mar 2019 10:00:00 +0000
Subject: Re: Lunch on Friday?
Content-Type: text/plain; charset=utf-8; format=flowed

Friday works for me. There's a new place by the canal that I've been 
meaning to try, if you don't mind a short walk.

On Wed, 13 Mar 2019, Maya Ortiz wrote:
> Are you free for lunch this week?
> Any day but Thursday.
>
>> We should catch up soon!

>From the station it's ten minutes.

-- 
Ann Lee
Harbour Books, 12 Quay Street

From news@garden.example Sat Jun  6 08:30:00 2020
From: Allotment Society <news@garden.example>
To: maya@example.com
Date: Sat, 6 Jun 2020 08:30:00 +0000
Subject: June newsletter
MIME-Version: 1.0
Content-Type: multipart/alternative; boundary=versions

--versions
Content-Type: text/plain


--versions
Content-Type: text/html; charset=utf-8

<html><head><style>p { color: green }</style></head><body>
<h1>June on the plots</h1><p>Jobs for this month:</p>
<ul><li>Net the strawberries<li>Sow beans &amp; beetroot</ul>
<p>See the <a href="https://garden.example/rota">watering rota</a>.</p>
</body></html>
--versions--

From bob@example.com Mon Nov  2 12:00:00 2020
From: Bob Stone <bob@example.com>
Date: sometime last week
Subject: Photo (this message was cut off)
Content-Type: multipart/mixed; boundary=cut

--cut

Here's the photo.
--cut
Content-Type: image/png; name=harbour.png
Content-Transfer-Encoding: base64

iVBORw0KGgoAAAANSUhEUgAAAFrom renee@example.fr Tue Jul 20 16:45:00 2021
From: =?iso-8859-1?Q?Ren=E9e_Dubois?= <renee@example.fr>
To: Maya Ortiz <maya@example.com>
Date: Tue, 20 Jul 2021 18:45:00 +0200
Subject: =?utf-8?Q?Fwd:_Caf=C3=A9_booking?=
MIME-Version: 1.0
Content-Type: multipart/mixed; boundary=outer

--outer
Content-Type: multipart/alternative; boundary=versions

--versions
Content-Type: text/plain; charset=iso-8859-1
Content-Transfer-Encoding: quoted-printable

The caf=E9 has confirmed. Their message is attached, with the menu.
--versions
Content-Type: text/html; charset=utf-8

<p>The <b>caf&eacute;</b> has confirmed. (This is the formatted version.)</p>
--versions--

--outer
Content-Type: message/rfc822

From: Cafe du Port <hello@cafe.example>
To: renee@example.fr
Date: Mon, 19 Jul 2021 09:00:00 +0200
Subject: Your table for six
Content-Type: multipart/mixed; boundary=inner

--inner

We look forward to seeing you on Saturday at eight.
--inner
Content-Type: text/csv
Content-Disposition: attachment; filename="menu.csv"
Content-Transfer-Encoding: base64

ZGlzaCxwcmljZQ0Kc291cCw2DQp0YXJ0LDcNCg==
--inner--

--outer--

